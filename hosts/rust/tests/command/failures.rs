//! Tests what the commands have in common when they fail.
use crate::bench::{refused, run, Bench, Outcome};

#[test]
fn a_mistake_is_explained() {
    for (args, message) in [
        ("cut enzymes.txt intended.fasta Bos", "the catalog has no enzyme named Bos\n"),
        ("cut enzymes.txt enzymes.txt", "enzymes.txt: the first line has to begin with >\n"),
        (
            "cut flipped.fasta intended.fasta",
            "flipped.fasta: line 1 isn't a name, a pattern and two offsets\n",
        ),
        (
            "screen enzymes.txt 50 10 200 10000 2 intended.fasta",
            "a screen needs at least one mistake\n",
        ),
        (
            "screen enzymes.txt 50 10 200 10000 2 intended.fasta flipped.fasta enzymes.txt",
            "enzymes.txt: the first line has to begin with >\n",
        ),
    ] {
        assert_eq!(run(args), refused(message));
    }
}

#[test]
fn an_unreadable_number_is_reported_before_a_bad_file_and_one_out_of_range_after_it() {
    let bench = Bench::with_both_shapes();
    bench.save("empty.txt", "");
    for (args, message) in [
        (
            "pick empty.txt ring.fasta straight.fasta fine",
            "the resolution has to be a whole number of bases\n",
        ),
        ("pick empty.txt ring.fasta straight.fasta 0", "empty.txt: the catalog has no enzymes\n"),
        (
            "screen --bands five empty.txt fine 10 200 10000 10 ring.fasta straight.fasta",
            "the band limit has to be a whole number\n",
        ),
    ] {
        assert_eq!(bench.run(args), refused(message));
    }
}

#[test]
#[cfg(target_os = "linux")] // Other systems may have no /dev/full.
fn an_answer_that_cannot_be_written_is_an_error() {
    let bench = Bench::new();
    let full_disk = || std::fs::File::options().write(true).open("/dev/full").unwrap();
    let message = "can't write the answer: No space left on device (os error 28)\n";
    for args in [
        "cut enzymes.txt intended.fasta BosI",
        "pick enzymes.txt intended.fasta flipped.fasta 50",
        "pick enzymes.txt intended.fasta flipped.fasta 500",
        "screen enzymes.txt 50 10 100 10000 2 intended.fasta flipped.fasta",
        "screen enzymes.txt 50 99 100 10000 2 intended.fasta flipped.fasta",
    ] {
        assert_eq!(Outcome::of(bench.command(args).stdout(full_disk())), refused(message));
        assert_eq!(
            Outcome::of(bench.command(args).stdout(full_disk()).stderr(full_disk())).code,
            2
        );
    }
}
