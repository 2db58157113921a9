//! Runs the built caller on the sample files.
use std::{
    ffi::OsStr,
    fs,
    os::unix::ffi::OsStrExt,
    path::{Path, PathBuf},
    process::{self, Command},
    sync::atomic::{AtomicUsize, Ordering},
};

const SAMPLES: &str = concat!(env!("CARGO_MANIFEST_DIR"), "/samples");

// Each of these cuts bluntly in the middle of its palindrome.
const STOCK: &str = "Far GATATC 3 3\nNear CCCGGG 3 3\nInner CAGCTG 3 3\n";
const FAR: &str = "GATATC";
const NEAR: &str = "CCCGGG";
const INNER: &str = "CAGCTG";

const UNCUT: &str = "warning: a ring stays uncut, so it won't run as its length suggests\n";
const BLANK: &str = "warning: the intended design may show no band on this gel\n";

/// A folder for one test's files, which is removed when it's dropped. It starts with a copy of the
/// samples, and with Far, Near and Inner in stock.txt.
struct Bench(PathBuf);

impl Bench {
    fn new() -> Bench {
        static COUNT: AtomicUsize = AtomicUsize::new(0);
        let name = format!("bench-{}-{}", process::id(), COUNT.fetch_add(1, Ordering::Relaxed));
        let bench = Bench(Path::new(env!("CARGO_TARGET_TMPDIR")).join(name));
        fs::create_dir_all(&bench.0).unwrap();
        for sample in fs::read_dir(SAMPLES).unwrap().map(Result::unwrap) {
            fs::copy(sample.path(), bench.0.join(sample.file_name())).unwrap();
        }
        bench.save("stock.txt", STOCK);
        bench
    }

    fn read(&self, name: &str) -> String {
        fs::read_to_string(self.0.join(name)).unwrap()
    }

    fn save(&self, name: impl AsRef<Path>, text: &str) {
        fs::write(self.0.join(name), text).unwrap();
    }

    /// Saves a design that's all A's, but for patterns whose middles are at these positions.
    fn design(&self, name: &str, header: &str, length: usize, sites: &[(&str, usize)]) {
        let mut letters = "A".repeat(length);
        for &(pattern, middle) in sites {
            letters.replace_range(middle - 3..middle + 3, pattern);
        }
        self.save(name, &format!(">{header}\n{letters}\n"));
    }

    fn command(&self, args: &str) -> Command {
        let mut command = Command::new(env!("CARGO_BIN_EXE_ringcheck"));
        command.current_dir(&self.0).args(args.split_whitespace());
        command
    }

    fn run(&self, args: &str) -> Outcome {
        Outcome::of(&mut self.command(args))
    }
}

impl Drop for Bench {
    fn drop(&mut self) {
        // A folder that's left behind fails no test.
        let _ = fs::remove_dir_all(&self.0);
    }
}

/// Runs the caller on a new bench, for a test that needs no files of its own.
fn run(args: &str) -> Outcome {
    Bench::new().run(args)
}

/// What one run of the caller printed, and how it ended.
#[derive(Debug, PartialEq)]
struct Outcome {
    code: i32,
    output: String,
    error: String,
}

impl Outcome {
    fn of(command: &mut Command) -> Outcome {
        let ended = command.output().unwrap();
        let text = |bytes| String::from_utf8(bytes).unwrap();
        Outcome {
            code: ended.status.code().unwrap(),
            output: text(ended.stdout),
            error: text(ended.stderr),
        }
    }
}

fn answered(output: &str) -> Outcome {
    Outcome { code: 0, output: output.into(), error: String::new() }
}

/// The question was a fair one, but no pair or digest does the whole job.
fn fell_short(output: &str) -> Outcome {
    Outcome { code: 1, output: output.into(), error: String::new() }
}

fn refused(message: &str) -> Outcome {
    Outcome { code: 2, output: String::new(), error: message.into() }
}

/// Checks only how the message ends, since the crate puts its own words before a broken rule.
#[track_caller]
fn assert_refusal_ends_with(args: &str, ending: &str) {
    let found = run(args);
    assert_eq!(found, refused(&found.error), "{args}");
    assert!(found.error.ends_with(ending), "{args}: {}", found.error);
}

#[test]
fn cut_lists_the_cuts_and_the_fragments() {
    let expected = "BosI cuts at 898 (bottom strand 2)\n\
                    KenI cuts at 227 (bottom strand 231)\n\
                    671 bp from 227\n\
                    229 bp from 898\n";
    assert_eq!(run("cut enzymes.txt intended.fasta BosI KenI"), answered(expected));
}

#[test]
fn pick_shows_which_way_an_insert_went_in() {
    let expected = "CamI + KenI, with a gap of 342 bp\n\
                    intended.fasta: 824* 76*\n\
                    flipped.fasta: 482* 418*\n";
    assert_eq!(run("pick enzymes.txt intended.fasta flipped.fasta 50"), answered(expected));
}

#[test]
fn pick_stars_only_what_can_be_seen_which_by_default_is_the_resolution() {
    for (numbers, bands) in [("50 100", "824* 76"), ("100", "824* 76"), ("100 1", "824* 76*")] {
        let expected = format!(
            "CamI + KenI, with a gap of 342 bp\n\
             intended.fasta: {bands}\n\
             flipped.fasta: 482* 418*\n"
        );
        assert_eq!(
            run(&format!("pick enzymes.txt intended.fasta flipped.fasta {numbers}")),
            answered(&expected)
        );
    }
}

#[test]
fn pick_says_which_number_is_wrong() {
    for (numbers, ending) in [
        ("50 0", "the shortest visible length has to be at least 1\n"),
        ("50 -1", "the shortest visible length has to be at least 1\n"),
        ("50 short", "the shortest visible length has to be a whole number of bases\n"),
        ("50 1.5", "the shortest visible length has to be a whole number of bases\n"),
        ("0", "the resolution has to be at least 1\n"),
        ("0 50", "the resolution has to be at least 1\n"),
        ("fine 50", "the resolution has to be a whole number of bases\n"),
        ("50 50 50", "RESOLUTION [SHORTEST_VISIBLE]\n"),
    ] {
        assert_refusal_ends_with(
            &format!("pick enzymes.txt intended.fasta flipped.fasta {numbers}"),
            ending,
        );
    }
}

#[test]
fn pick_says_when_no_pair_will_do() {
    let expected = "no pair tells them apart at 500 bp\n";
    assert_eq!(run("pick enzymes.txt intended.fasta flipped.fasta 500"), fell_short(expected));
}

#[test]
fn pick_names_a_shortest_visible_length_that_was_given_when_no_pair_will_do() {
    for (resolution, shortest) in [(50, 2_000), (500, 500)] {
        let expected = format!(
            "no pair tells them apart at {resolution} bp, \
             with a shortest visible length of {shortest} bp\n"
        );
        assert_eq!(
            run(&format!("pick enzymes.txt intended.fasta flipped.fasta {resolution} {shortest}")),
            fell_short(&expected)
        );
    }
}

#[test]
fn a_pick_that_finds_no_pair_states_every_number_that_it_was_given() {
    let pick =
        |numbers: &str| run(&format!("pick enzymes.txt intended.fasta flipped.fasta {numbers}"));
    let mut refusals = 0;
    for resolution in ["1", "50", "342", "343", "500"] {
        for shortest in ["", "1", "50", "343", "500", "824", "901", "2000"] {
            let given = format!("{resolution} {shortest}");
            let Outcome { code, output, .. } = pick(&given);
            if code == 0 {
                continue;
            }
            refusals += 1;
            let stated: Vec<&str> =
                output.split(' ').filter(|word| word.parse::<i64>().is_ok()).collect();
            assert_eq!(pick(&stated.join(" ")).code, 1, "with {given}, this is false: {output}");
            assert_eq!(stated.join(" "), given.trim());
        }
    }
    assert!(refusals >= 20);
}

#[test]
fn screen_lists_what_each_digest_catches_and_misses() {
    let expected = "1. CamI + KenI catches 1 of 2, with a margin of 49%\n\
                    flipped.fasta, 49%: 482* 418* against 824* 76\n\
                    intended.fasta, missed: 824 76 against 824 76\n\
                    2. CamI + SomV catches 1 of 2, with a margin of 46%\n\
                    flipped.fasta, 46%: 728* 172* against 570* 330*\n\
                    intended.fasta, missed: 570 330 against 570 330\n";
    assert_eq!(
        run("screen enzymes.txt 50 10 100 10000 2 intended.fasta flipped.fasta intended.fasta"),
        fell_short(expected)
    );
}

#[test]
fn screen_succeeds_if_the_first_suggestion_catches_every_mistake() {
    let expected = "1. CamI + KenI catches 1 of 1, with a margin of 49%\n\
                    flipped.fasta, 49%: 482* 418* against 824* 76\n\
                    2. CamI + SomV catches 1 of 1, with a margin of 46%\n\
                    flipped.fasta, 46%: 728* 172* against 570* 330*\n";
    assert_eq!(
        run("screen enzymes.txt 50 10 100 10000 2 intended.fasta flipped.fasta"),
        answered(expected)
    );
}

#[test]
fn screen_says_when_nothing_is_caught() {
    // A shortest and a longest that are equal are accepted.
    for gel in ["50 99 100 10000", "50 10 200 200"] {
        assert_eq!(
            run(&format!("screen enzymes.txt {gel} 2 intended.fasta flipped.fasta intended.fasta")),
            fell_short("no digest catches any mistake\n")
        );
    }
}

#[test]
fn screen_warns_under_each_suggestion_that_leaves_a_ring_uncut() {
    let bench = Bench::new();
    bench.save("two.txt", "Far GATATC 3 3\nNear CCCGGG 3 3\n");
    bench.design("both.fasta", "made up, circular", 1_000, &[(FAR, 3), (NEAR, 503)]);
    bench.design("far.fasta", "made up, circular", 1_000, &[(FAR, 3)]);
    bench.design("short.fasta", "made up, circular", 800, &[(FAR, 3)]);
    let expected = format!(
        "1. Far + Near catches 2 of 2, with a margin of 37%\n\
         far.fasta, 50%: 1000* against 500* 500*\n\
         short.fasta, 37%: 800* against 500* 500*\n\
         2. Far catches 1 of 2, with a margin of 20%\n\
         far.fasta, missed: 1000 against 1000\n\
         short.fasta, 20%: 800* against 1000*\n\
         3. Near catches 1 of 2, with a margin of 20%\n\
         far.fasta, missed: 1000 against 1000\n\
         short.fasta, 20%: 800* against 1000*\n\
         {UNCUT}"
    );
    let args =
        format!("screen two.txt 50 10 200 {0} {0} both.fasta far.fasta short.fasta", i64::MAX);
    assert_eq!(bench.run(&args), answered(&expected));
}

#[test]
fn screen_says_which_number_is_wrong() {
    for (numbers, ending) in [
        ("0 10 200 10000 2", "the resolution has to be at least 1\n"),
        ("50 0 200 10000 2", "the percentage has to be from 1 to 99\n"),
        ("50 100 200 10000 2", "the percentage has to be from 1 to 99\n"),
        ("50 10 0 10000 2", "the shortest visible length has to be at least 1\n"),
        ("50 10 200 199 2", "the longest visible length can't be less than the shortest\n"),
        ("50 10 200 10000 0", "the count of suggestions has to be at least 1\n"),
        ("50 10 200 10000 -1", "the count of suggestions has to be at least 1\n"),
        ("fine 10 200 10000 2", "the resolution has to be a whole number of bases\n"),
        ("50 10% 200 10000 2", "the percentage has to be a whole number\n"),
        ("50 10 1.5 10000 2", "the shortest visible length has to be a whole number of bases\n"),
        ("50 10 200 10kb 2", "the longest visible length has to be a whole number of bases\n"),
        ("50 10 200 10000 all", "the count of suggestions has to be a whole number\n"),
    ] {
        assert_refusal_ends_with(
            &format!("screen enzymes.txt {numbers} intended.fasta flipped.fasta"),
            ending,
        );
    }
}

#[test]
fn screen_leaves_out_digests_with_more_bands_than_the_limit() {
    let args = "enzymes.txt 50 10 400 10000 2 intended.fasta flipped.fasta";
    let expected = "1. CamI + SomV catches 1 of 1, with a margin of 20%\n\
                    flipped.fasta, 20%: 728* 172 against 570* 330\n\
                    2. BosI + KenI catches 1 of 1, with a margin of 14%\n\
                    flipped.fasta, 14%: 571* 329 against 671* 229\n";
    assert_eq!(run(&format!("screen --bands 1 {args}")), answered(expected));

    let Outcome { code, output, .. } = run(&format!("screen {args}"));
    assert_eq!(code, 0);
    assert_eq!(
        output.lines().step_by(2).collect::<Vec<_>>(),
        [
            "1. CamI + KenI catches 1 of 1, with a margin of 49%",
            "2. BosI + SomV catches 1 of 1, with a margin of 22%"
        ]
    );
}

#[test]
fn screen_names_the_band_limit_when_nothing_is_suggested() {
    for (limit, gel) in [(1, "50 10 50 10000"), (5, "50 99 100 10000")] {
        assert_eq!(
            run(&format!(
                "screen --bands {limit} enzymes.txt {gel} 2 intended.fasta flipped.fasta"
            )),
            fell_short(&format!("no digest catches any mistake with a band limit of {limit}\n"))
        );
    }
}

#[test]
fn screen_says_what_is_wrong_with_a_band_limit() {
    let args = "enzymes.txt 50 10 400 10000 2 intended.fasta flipped.fasta";
    for (limit, ending) in [
        ("0", "the band limit has to be at least 1\n"),
        ("-1", "the band limit has to be at least 1\n"),
        ("five", "the band limit has to be a whole number\n"),
        ("1.5", "the band limit has to be a whole number\n"),
        ("", "the band limit has to be a whole number\n"),
    ] {
        assert_refusal_ends_with(&format!("screen --bands {limit} {args}"), ending);
    }
    assert_eq!(run("screen --bands"), refused("the band limit is missing\n"));
}

#[test]
fn screen_shows_the_usage_if_it_has_too_few_arguments() {
    for args in ["screen", "screen --bands 5", "screen --bands 5 enzymes.txt 50 10 400 10000 2"] {
        let Outcome { code, output, error } = run(args);
        assert_eq!((code, output.as_str()), (2, ""));
        assert!(error.contains("ringcheck screen [--bands LIMIT] CATALOG"), "{args}: {error}");
    }
}

#[test]
fn a_mistake_is_explained() {
    for (args, message) in [
        ("cut enzymes.txt intended.fasta Bos", "the catalog has no enzyme named Bos\n"),
        ("cut enzymes.txt enzymes.txt", "enzymes.txt: the first line has to begin with >\n"),
        (
            "cut flipped.fasta intended.fasta",
            "flipped.fasta: line 1 isn't a name, a pattern and two offsets\n",
        ),
        (
            "screen enzymes.txt 50 10 200 10000 2 intended.fasta",
            "a screen needs at least one mistake\n",
        ),
        (
            "screen enzymes.txt 50 10 200 10000 2 intended.fasta flipped.fasta enzymes.txt",
            "enzymes.txt: the first line has to begin with >\n",
        ),
    ] {
        assert_eq!(run(args), refused(message));
    }
}

#[test]
#[cfg(target_os = "linux")] // Other systems may refuse such a name.
fn a_file_is_read_even_if_its_name_is_not_unicode() {
    let bench = Bench::new();
    let latin_1 = OsStr::from_bytes(b"pr\xe9vu.fasta");
    bench.save(latin_1, &bench.read("intended.fasta"));
    assert_eq!(
        Outcome::of(bench.command("cut enzymes.txt").arg(latin_1).arg("BosI")),
        run("cut enzymes.txt intended.fasta BosI")
    );
}

#[test]
fn any_other_argument_that_is_not_unicode_is_refused() {
    let bench = Bench::new();
    for (args, message) in [
        ("cut enzymes.txt intended.fasta", "an enzyme's name has to be UTF-8\n"),
        (
            "pick enzymes.txt intended.fasta flipped.fasta",
            "the resolution has to be a whole number of bases\n",
        ),
        (
            "pick enzymes.txt intended.fasta flipped.fasta 50",
            "the shortest visible length has to be a whole number of bases\n",
        ),
    ] {
        assert_eq!(
            Outcome::of(bench.command(args).arg(OsStr::from_bytes(b"5\xe9"))),
            refused(message)
        );
    }
}

#[test]
#[cfg(target_os = "linux")] // Other systems may have no /dev/full.
fn an_answer_that_cannot_be_written_is_an_error() {
    let bench = Bench::new();
    let full_disk = || fs::File::options().write(true).open("/dev/full").unwrap();
    let message = "can't write the answer: No space left on device (os error 28)\n";
    for args in [
        "cut enzymes.txt intended.fasta BosI",
        "pick enzymes.txt intended.fasta flipped.fasta 50",
        "pick enzymes.txt intended.fasta flipped.fasta 500",
        "screen enzymes.txt 50 10 100 10000 2 intended.fasta flipped.fasta",
        "screen enzymes.txt 50 99 100 10000 2 intended.fasta flipped.fasta",
    ] {
        assert_eq!(Outcome::of(bench.command(args).stdout(full_disk())), refused(message));
        assert_eq!(
            Outcome::of(bench.command(args).stdout(full_disk()).stderr(full_disk())).code,
            2
        );
    }
}

#[test]
fn a_byte_order_mark_is_not_part_of_an_enzyme_name() {
    let bench = Bench::new();
    bench.save("marked.txt", "\u{feff}BosI GAATTC 1 5\n");
    assert_eq!(
        bench.run("cut marked.txt intended.fasta BosI"),
        run("cut enzymes.txt intended.fasta BosI")
    );
}

#[test]
fn a_comment_ends_at_a_carriage_return() {
    let bench = Bench::new();
    let text = "BosI GAATTC 1 5\nCamI GGATCC 1 5\n# From an old Mac\rKenI GGTCTC 7 11\r";
    bench.save("joined.txt", text);
    assert_eq!(
        bench.run("pick joined.txt intended.fasta flipped.fasta 50"),
        run("pick enzymes.txt intended.fasta flipped.fasta 50")
    );
}

/// Returns a text as each kind of editor would save it. It's saved in two parts that are then
/// joined, as by `cat`, so there may be a byte order mark or a change of line end on any line.
fn savings(text: &str) -> Vec<String> {
    let lines: Vec<&str> = text.lines().collect();
    let styles = ["", "\u{feff}"].map(|mark| ["\n", "\r\n", "\r"].map(|end| (mark, end))).concat();
    let part = |lines: &[&str], (mark, end)| format!("{mark}{}{end}", lines.join(end));
    let mut texts = Vec::new();
    for at in 1..lines.len() {
        for &head in &styles {
            for &tail in &styles {
                texts.push(part(&lines[..at], head) + &part(&lines[at..], tail));
            }
        }
    }
    texts
}

#[test]
fn the_way_a_file_was_saved_changes_no_answer() {
    let bench = Bench::new();
    let cut = |files: &str| bench.run(&format!("cut {files} BosI CamI FenII KenI SomV"));
    let expected = cut("enzymes.txt intended.fasta");
    assert_eq!(expected.code, 0);
    for text in savings(&bench.read("enzymes.txt")) {
        bench.save("saved.txt", &text);
        assert_eq!(cut("saved.txt intended.fasta"), expected, "{text:?}");
    }
    for text in savings(&bench.read("intended.fasta")) {
        bench.save("saved.fasta", &text);
        assert_eq!(cut("enzymes.txt saved.fasta"), expected, "{text:?}");
    }
}

#[test]
fn screen_warns_under_each_suggestion_that_leaves_a_good_clone_with_no_band() {
    let bench = Bench::new();
    let sites = [(FAR, 1_000), (NEAR, 3_000), (NEAR, 7_000)];
    bench.design("intended.fasta", "circular", 12_000, &sites);
    let sites = [(FAR, 1_000), (FAR, 2_000), (NEAR, 3_000), (NEAR, 8_000)];
    bench.design("mistake.fasta", "circular", 12_000, &sites);

    let args = "stock.txt 50 10 200 10000 10 intended.fasta mistake.fasta";
    let far = format!(
        "1. Far catches 1 of 1, with a margin of 91%\n\
         mistake.fasta, 91%: 11000 1000* against 12000\n\
         {BLANK}"
    );
    let others = "2. Far + Near catches 1 of 1, with a margin of 50%\n\
                  mistake.fasta, 50%: 5000* 5000* 1000* 1000* against 6000* 4000* 2000*\n\
                  3. Near catches 1 of 1, with a margin of 20%\n\
                  mistake.fasta, 20%: 7000* 5000* against 8000* 4000*\n";
    assert_eq!(bench.run(&format!("screen {args}")), answered(&format!("{far}{others}")));
    assert_eq!(bench.run(&format!("screen --bands 1 {args}")), answered(&far));
}

#[test]
fn screen_warns_of_an_uncut_ring_before_a_blank_lane() {
    let bench = Bench::new();
    bench.design("intended.fasta", "circular", 12_000, &[]);
    bench.design("mistake.fasta", "circular", 12_000, &[(FAR, 1_000), (FAR, 2_000)]);
    let expected = format!(
        "1. Far catches 1 of 1, with a margin of 91%\n\
         mistake.fasta, 91%: 11000 1000* against 12000\n\
         {UNCUT}{BLANK}"
    );
    assert_eq!(
        bench.run("screen stock.txt 50 10 200 10000 10 intended.fasta mistake.fasta"),
        answered(&expected)
    );
}

/// Every place where a command reads a design, with design.fasta in that place.
const DESIGN_READERS: [&str; 5] = [
    "cut stock.txt design.fasta Far",
    "pick stock.txt design.fasta other.fasta 50",
    "pick stock.txt other.fasta design.fasta 50",
    "screen stock.txt 50 10 200 10000 10 design.fasta other.fasta",
    "screen stock.txt 50 10 200 10000 10 other.fasta other.fasta design.fasta",
];

const NEGATED: &str = "design.fasta: the first line has to end with circular or linear, \
                       and the word before that can't be not or non\n";

#[test]
fn a_header_that_says_not_circular_is_refused() {
    let bench = Bench::new();
    bench.design("other.fasta", "circular", 3_000, &[(FAR, 1_000)]);
    for header in ["insert, not circular", "insert non circular", "NOT linear"] {
        bench.design("design.fasta", header, 5_000, &[(FAR, 1_000)]);
        for args in DESIGN_READERS {
            assert_eq!(bench.run(args), refused(NEGATED), "{header}: {args}");
        }
    }
    for header in ["NotI circular", "trefoil knot circular", "not flipped, circular"] {
        bench.design("design.fasta", header, 5_000, &[(FAR, 1_000)]);
        assert_eq!(
            bench.run("cut stock.txt design.fasta Far"),
            answered("Far cuts at 1000 (bottom strand 1000)\n5000 bp from 1000\n"),
            "{header}"
        );
    }
}

#[test]
fn a_design_has_the_shape_that_its_header_ends_with_unless_the_word_before_denies_it() {
    let bench = Bench::new();
    let cut = |header: &str| {
        bench.design("design.fasta", header, 5_000, &[(FAR, 1_000)]);
        bench.run("cut stock.txt design.fasta Far")
    };
    let denials = "not Not nOt noT NOt NoT nOT NOT non Non nOn noN NOn NoN nON NON";
    let others = "NotI knot canon none no not, (not insert,not linear circular é";
    for (shape, fragments) in
        [("circular", "5000 bp from 1000\n"), ("linear", "1000 bp from 0\n4000 bp from 1000\n")]
    {
        let read = answered(&format!("Far cuts at 1000 (bottom strand 1000)\n{fragments}"));
        assert_eq!(cut(shape), read);
        for (words, expected) in [(others, read), (denials, refused(NEGATED))] {
            for word in words.split(' ') {
                for start in ["", " ", "insert, ", "not "] {
                    for (gap, end) in [(" ", ""), ("\t", "\r"), ("   ", " "), ("\u{a0}", "")] {
                        let header = format!("{start}{word}{gap}{shape}{end}");
                        assert_eq!(cut(&header), expected, "{header:?}");
                    }
                }
            }
        }
    }
}

#[test]
fn a_header_that_ends_with_no_shape_is_refused() {
    let bench = Bench::new();
    let message = "design.fasta: the first line has to end with circular or linear\n";
    for header in ["", "insert", "not", "circular not", "not sure", "non-circular", "Circular"] {
        bench.design("design.fasta", header, 5_000, &[]);
        assert_eq!(bench.run("cut stock.txt design.fasta"), refused(message));
    }
}

const PICK: &str = "pick stock.txt first.fasta second.fasta 50";

#[test]
fn pick_notes_an_enzyme_that_cuts_neither_design() {
    let bench = Bench::new();
    let sites = [(FAR, 1_000), (FAR, 2_000), (NEAR, 3_000), (NEAR, 4_000)];
    bench.design("first.fasta", "circular", 6_000, &sites);
    let sites = [(FAR, 1_000), (FAR, 4_000), (NEAR, 2_000), (NEAR, 3_000)];
    bench.design("second.fasta", "circular", 6_000, &sites);
    let expected = "Far + Inner, with a gap of 2000 bp\n\
                    first.fasta: 5000* 1000*\n\
                    second.fasta: 3000* 3000*\n\
                    note: Inner cuts neither design\n";
    assert_eq!(bench.run(PICK), answered(expected));
}

#[test]
fn pick_gives_its_notes_in_the_order_of_the_pair_and_before_the_warning() {
    let bench = Bench::new();
    bench.design("first.fasta", "circular", 3_000, &[]);
    bench.design("second.fasta", "circular", 2_000, &[]);
    let expected = format!(
        "Far + Near, with a gap of 1000 bp\n\
         first.fasta: 3000*\n\
         second.fasta: 2000*\n\
         note: Far cuts neither design\n\
         note: Near cuts neither design\n\
         {UNCUT}"
    );
    assert_eq!(bench.run(PICK), answered(&expected));
}

#[test]
fn pick_has_no_note_for_an_enzyme_that_cuts_only_one_design() {
    let bench = Bench::new();
    bench.save("stock.txt", "Far GATATC 3 3\nNear CCCGGG 3 3\n");
    bench.design("first.fasta", "linear", 3_000, &[(FAR, 1_000)]);
    bench.design("second.fasta", "linear", 3_000, &[(NEAR, 1_500)]);
    let expected = "Far + Near, with a gap of 500 bp\n\
                    first.fasta: 2000* 1000*\n\
                    second.fasta: 1500* 1500*\n";
    assert_eq!(bench.run(PICK), answered(expected));
}

#[test]
fn pick_notes_just_the_enzymes_that_cut_neither_design_wherever_their_sites_are() {
    let bench = Bench::new();
    // Reach's cut is past the end of either design, so its site cuts only a ring.
    let enzymes = [("Far", FAR, 3), ("Near", NEAR, 3), ("Reach", INNER, 5_000)];
    let shapes = ["circular", "linear"];
    for pair in [[0, 1], [1, 0], [0, 2], [2, 0]].map(|pair| pair.map(|at| enzymes[at])) {
        let lines = pair.map(|(name, pattern, at)| format!("{name} {pattern} {at} {at}\n"));
        bench.save("stock.txt", &lines.concat());

        // Each design has either shape, with or without a site for each enzyme.
        for case in 0..64 {
            let mut has_cut = [false; 2];
            for (name, length, bits) in
                [("first.fasta", 4_000, case), ("second.fasta", 900, case / 8)]
            {
                let shape = shapes[bits / 4 % 2];
                let mut sites = Vec::new();
                for (at, (enzyme, pattern, _)) in pair.into_iter().enumerate() {
                    if bits >> at & 1 == 1 {
                        sites.push((pattern, 300 + 200 * at));
                        has_cut[at] |= enzyme != "Reach" || shape == "circular";
                    }
                }
                bench.design(name, shape, length, &sites);
            }

            let notes: String = (0..2)
                .filter(|&at| !has_cut[at])
                .map(|at| format!("note: {} cuts neither design\n", pair[at].0))
                .collect();
            let Outcome { code, output, .. } = bench.run(PICK);
            let rest: String = output.split_inclusive('\n').skip(3).collect();
            let before_warning = rest.strip_suffix(UNCUT).unwrap_or(&rest);
            assert_eq!((code, before_warning), (0, notes.as_str()), "{pair:?}, case {case}");
        }
    }
}

/// Runs each command on the sample designs, with this text as the catalog.
fn with_catalog(bench: &Bench, name: &str, text: &str) -> [Outcome; 5] {
    bench.save(name, text);
    [
        format!("cut {name} intended.fasta"),
        format!("cut {name} intended.fasta Far"),
        format!("pick {name} intended.fasta flipped.fasta 50"),
        format!("screen {name} 50 10 200 10000 10 intended.fasta flipped.fasta"),
        format!("screen --bands 1 {name} 50 10 200 10000 10 intended.fasta flipped.fasta"),
    ]
    .map(|args| bench.run(&args))
}

#[test]
fn every_command_refuses_a_catalog_with_no_enzymes() {
    let bench = Bench::new();
    for text in ["", "# Made-up enzymes.\n\n# name pattern\n"] {
        for found in with_catalog(&bench, "empty.txt", text) {
            assert_eq!(found, refused("empty.txt: the catalog has no enzymes\n"));
        }
    }
}

#[test]
fn a_catalog_of_one_enzyme_will_do_for_a_screen_but_not_for_a_pick() {
    let bench = Bench::new();
    bench.save("stock.txt", "Far GATATC 3 3\n");
    bench.design("first.fasta", "linear", 3_000, &[(FAR, 1_000)]);
    bench.design("second.fasta", "linear", 3_000, &[]);
    let expected = "1. Far catches 1 of 1, with a margin of 66%\n\
                    second.fasta, 66%: 3000* against 2000* 1000*\n";
    assert_eq!(
        bench.run("screen stock.txt 50 10 200 10000 10 first.fasta second.fasta"),
        answered(expected)
    );
    assert_eq!(bench.run(PICK), refused("the catalog has fewer than two enzymes\n"));
}

#[test]
fn a_catalog_is_refused_as_empty_exactly_when_no_line_defines_an_enzyme() {
    let bench = Bench::new();
    let far = "Far GATATC 3 3";
    let accepted = with_catalog(&bench, "stock.txt", far);
    assert_eq!(accepted.each_ref().map(|found| found.code), [0, 0, 2, 1, 1]);
    let refusals = [(); 5].map(|_| refused("stock.txt: the catalog has no enzymes\n"));

    let fillers = ["", " \t", "\u{feff}", "#", "  # Far GATATC 3 3"];
    for first in fillers {
        for last in fillers {
            for end in ["\n", "\r\n", "\r"] {
                for (middle, expected) in [("", &refusals), (far, &accepted)] {
                    let text = [first, middle, last].join(end);
                    assert_eq!(&with_catalog(&bench, "stock.txt", &text), expected, "{text:?}");
                }
            }
        }
    }
}
