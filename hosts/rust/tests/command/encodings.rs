//! Tests line ends, byte order marks, and arguments that aren't Unicode.
use crate::bench::{refused, run, Bench, Outcome};
use std::{ffi::OsStr, os::unix::ffi::OsStrExt};

/// Returns a text as each kind of editor would save it. It's saved in two parts that are then
/// joined, as by `cat`, so there may be a byte order mark or a change of line end on any line.
fn savings(text: &str) -> Vec<String> {
    let lines: Vec<&str> = text.lines().collect();
    let styles = ["", "\u{feff}"].map(|mark| ["\n", "\r\n", "\r"].map(|end| (mark, end))).concat();
    let part = |lines: &[&str], (mark, end)| format!("{mark}{}{end}", lines.join(end));
    let mut texts = Vec::new();
    for at in 1..lines.len() {
        for &head in &styles {
            for &tail in &styles {
                texts.push(part(&lines[..at], head) + &part(&lines[at..], tail));
            }
        }
    }
    texts
}

#[test]
fn the_way_a_file_was_saved_changes_no_answer() {
    let bench = Bench::new();
    let cut = |files: &str| bench.run(&format!("cut {files} BosI CamI FenII KenI SomV"));
    let expected = cut("enzymes.txt intended.fasta");
    assert_eq!(expected.code, 0);
    for text in savings(&bench.read("enzymes.txt")) {
        bench.save("saved.txt", &text);
        assert_eq!(cut("saved.txt intended.fasta"), expected, "{text:?}");
    }
    for text in savings(&bench.read("intended.fasta")) {
        bench.save("saved.fasta", &text);
        assert_eq!(cut("enzymes.txt saved.fasta"), expected, "{text:?}");
    }
}

#[test]
fn a_byte_order_mark_is_not_part_of_an_enzyme_name() {
    let bench = Bench::new();
    bench.save("marked.txt", "\u{feff}BosI GAATTC 1 5\n");
    assert_eq!(
        bench.run("cut marked.txt intended.fasta BosI"),
        run("cut enzymes.txt intended.fasta BosI")
    );
}

#[test]
fn a_comment_ends_at_a_carriage_return() {
    let bench = Bench::new();
    let text = "BosI GAATTC 1 5\nCamI GGATCC 1 5\n# From an old Mac\rKenI GGTCTC 7 11\r";
    bench.save("joined.txt", text);
    assert_eq!(
        bench.run("pick joined.txt intended.fasta flipped.fasta 50"),
        run("pick enzymes.txt intended.fasta flipped.fasta 50")
    );
}

#[test]
#[cfg(target_os = "linux")] // Other systems may refuse such a name.
fn a_file_is_read_even_if_its_name_is_not_unicode() {
    let bench = Bench::new();
    let latin_1 = OsStr::from_bytes(b"pr\xe9vu.fasta");
    bench.save(latin_1, &bench.read("intended.fasta"));
    assert_eq!(
        Outcome::of(bench.command("cut enzymes.txt").arg(latin_1).arg("BosI")),
        run("cut enzymes.txt intended.fasta BosI")
    );
}

#[test]
fn any_other_argument_that_is_not_unicode_is_refused() {
    let bench = Bench::new();
    for (args, message) in [
        ("cut enzymes.txt intended.fasta", "an enzyme's name has to be UTF-8\n"),
        (
            "pick enzymes.txt intended.fasta flipped.fasta",
            "the resolution has to be a whole number of bases\n",
        ),
        (
            "pick enzymes.txt intended.fasta flipped.fasta 50",
            "the shortest visible length has to be a whole number of bases\n",
        ),
    ] {
        assert_eq!(
            Outcome::of(bench.command(args).arg(OsStr::from_bytes(b"5\xe9"))),
            refused(message)
        );
    }
}
