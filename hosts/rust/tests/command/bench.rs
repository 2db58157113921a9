//! Sets up a test's files, runs the built caller on them, and names the ways that a run can end.
use std::{
    fs,
    path::{Path, PathBuf},
    process::{self, Command},
    sync::atomic::{AtomicUsize, Ordering},
};

const SAMPLES: &str = concat!(env!("CARGO_MANIFEST_DIR"), "/samples");

// Each of these cuts bluntly in the middle of its palindrome.
const STOCK: &str = "Far GATATC 3 3\nNear CCCGGG 3 3\nInner CAGCTG 3 3\n";
pub const FAR: &str = "GATATC";
pub const NEAR: &str = "CCCGGG";
pub const INNER: &str = "CAGCTG";

pub const UNCUT: &str = "warning: a ring stays uncut, so it won't run as its length suggests\n";
pub const BLANK: &str = "warning: the intended design may show no band on this gel\n";

/// A folder for one test's files, which is removed when it's dropped. It starts with a copy of the
/// samples, and with Far, Near and Inner in stock.txt.
pub struct Bench(PathBuf);

impl Bench {
    pub fn new() -> Bench {
        static COUNT: AtomicUsize = AtomicUsize::new(0);
        let name = format!("bench-{}-{}", process::id(), COUNT.fetch_add(1, Ordering::Relaxed));
        let bench = Bench(Path::new(env!("CARGO_TARGET_TMPDIR")).join(name));
        fs::create_dir_all(&bench.0).unwrap();
        for sample in fs::read_dir(SAMPLES).unwrap().map(Result::unwrap) {
            fs::copy(sample.path(), bench.0.join(sample.file_name())).unwrap();
        }
        bench.save("stock.txt", STOCK);
        bench
    }

    /// Returns a bench with ring.fasta and straight.fasta, which differ only in their shape. Each
    /// has 5,000 bases, with Far at 1,000.
    pub fn with_both_shapes() -> Bench {
        let bench = Bench::new();
        bench.design("ring.fasta", "circular", 5_000, &[(FAR, 1_000)]);
        bench.design("straight.fasta", "linear", 5_000, &[(FAR, 1_000)]);
        bench
    }

    pub fn read(&self, name: &str) -> String {
        fs::read_to_string(self.0.join(name)).unwrap()
    }

    pub fn save(&self, name: impl AsRef<Path>, text: &str) {
        fs::write(self.0.join(name), text).unwrap();
    }

    /// Saves a design that's all A's, but for patterns whose middles are at these positions.
    pub fn design(&self, name: &str, header: &str, length: usize, sites: &[(&str, usize)]) {
        let mut letters = "A".repeat(length);
        for &(pattern, middle) in sites {
            letters.replace_range(middle - 3..middle + 3, pattern);
        }
        self.save(name, &format!(">{header}\n{letters}\n"));
    }

    pub fn command(&self, args: &str) -> Command {
        let mut command = Command::new(env!("CARGO_BIN_EXE_ringcheck"));
        command.current_dir(&self.0).args(args.split_whitespace());
        command
    }

    pub fn run(&self, args: &str) -> Outcome {
        Outcome::of(&mut self.command(args))
    }
}

impl Drop for Bench {
    fn drop(&mut self) {
        // A folder that's left behind fails no test.
        let _ = fs::remove_dir_all(&self.0);
    }
}

/// Runs the caller on a new bench, for a test that needs no files of its own.
pub fn run(args: &str) -> Outcome {
    Bench::new().run(args)
}

/// What one run of the caller printed, and how it ended.
#[derive(Debug, PartialEq)]
pub struct Outcome {
    pub code: i32,
    pub output: String,
    pub error: String,
}

impl Outcome {
    pub fn of(command: &mut Command) -> Outcome {
        let ended = command.output().unwrap();
        let text = |bytes| String::from_utf8(bytes).unwrap();
        Outcome {
            code: ended.status.code().unwrap(),
            output: text(ended.stdout),
            error: text(ended.stderr),
        }
    }
}

pub fn answered(output: &str) -> Outcome {
    Outcome { code: 0, output: output.into(), error: String::new() }
}

/// The question was a fair one, but no pair or digest does the whole job.
pub fn fell_short(output: &str) -> Outcome {
    Outcome { code: 1, output: output.into(), error: String::new() }
}

pub fn refused(message: &str) -> Outcome {
    Outcome { code: 2, output: String::new(), error: message.into() }
}

/// Checks only how the message ends, since the crate puts its own words before a broken rule.
#[track_caller]
pub fn assert_refusal_ends_with(args: &str, ending: &str) {
    let found = run(args);
    assert_eq!(found, refused(&found.error), "{args}");
    assert!(found.error.ends_with(ending), "{args}: {}", found.error);
}
