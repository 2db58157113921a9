//! Runs the built caller on the sample files.
use std::process::Command;

/// Returns the exit code, the output and the error output.
fn run(args: &str) -> (i32, String, String) {
    let output = Command::new(env!("CARGO_BIN_EXE_ringcheck"))
        .current_dir(concat!(env!("CARGO_MANIFEST_DIR"), "/samples"))
        .args(args.split_whitespace())
        .output()
        .unwrap();
    let text = |bytes| String::from_utf8(bytes).unwrap();
    (output.status.code().unwrap(), text(output.stdout), text(output.stderr))
}

#[test]
fn cut_lists_the_cuts_and_the_fragments() {
    let expected = "BosI cuts at 898 (bottom strand 2)\n\
                    KenI cuts at 227 (bottom strand 231)\n\
                    671 bp from 227\n\
                    229 bp from 898\n";
    assert_eq!(run("cut enzymes.txt intended.fasta BosI KenI"), (0, expected.into(), "".into()));
}

#[test]
fn pick_shows_which_way_an_insert_went_in() {
    let expected = "CamI + KenI, with a gap of 342 bp\n\
                    intended.fasta: 824* 76*\n\
                    flipped.fasta: 482* 418*\n";
    assert_eq!(
        run("pick enzymes.txt intended.fasta flipped.fasta 50"),
        (0, expected.into(), "".into())
    );
}

#[test]
fn pick_says_when_no_pair_will_do() {
    let expected = "no pair tells them apart at 500 bp\n";
    assert_eq!(
        run("pick enzymes.txt intended.fasta flipped.fasta 500"),
        (1, expected.into(), "".into())
    );
}

#[test]
fn a_mistake_is_explained() {
    for (args, message) in [
        ("cut enzymes.txt intended.fasta Bos", "the catalog has no enzyme named Bos\n"),
        ("cut enzymes.txt enzymes.txt", "enzymes.txt: the first line has to begin with >\n"),
        (
            "cut flipped.fasta intended.fasta",
            "flipped.fasta: line 1 isn't a name, a pattern and two offsets\n",
        ),
    ] {
        assert_eq!(run(args), (2, "".into(), message.into()));
    }
}
