//! Tests how every command reads a design's FASTA file.
use crate::bench::{answered, refused, Bench, FAR};

/// Every place where a command reads a design, with design.fasta in that place.
const DESIGN_READERS: [&str; 5] = [
    "cut stock.txt design.fasta Far",
    "pick stock.txt design.fasta other.fasta 50",
    "pick stock.txt other.fasta design.fasta 50",
    "screen stock.txt 50 10 200 10000 10 design.fasta other.fasta",
    "screen stock.txt 50 10 200 10000 10 other.fasta other.fasta design.fasta",
];

const NEGATED: &str = "design.fasta: the first line has to end with circular or linear, \
                       and the word before that can't be not or non\n";

#[test]
fn a_header_that_says_not_circular_is_refused() {
    let bench = Bench::new();
    bench.design("other.fasta", "circular", 3_000, &[(FAR, 1_000)]);
    for header in ["insert, not circular", "insert non circular", "NOT linear"] {
        bench.design("design.fasta", header, 5_000, &[(FAR, 1_000)]);
        for args in DESIGN_READERS {
            assert_eq!(bench.run(args), refused(NEGATED), "{header}: {args}");
        }
    }
    for header in ["NotI circular", "trefoil knot circular", "not flipped, circular"] {
        bench.design("design.fasta", header, 5_000, &[(FAR, 1_000)]);
        assert_eq!(
            bench.run("cut stock.txt design.fasta Far"),
            answered("Far cuts at 1000 (bottom strand 1000)\n5000 bp from 1000\n"),
            "{header}"
        );
    }
}

#[test]
fn a_design_has_the_shape_that_its_header_ends_with_unless_the_word_before_denies_it() {
    let bench = Bench::new();
    let cut = |header: &str| {
        bench.design("design.fasta", header, 5_000, &[(FAR, 1_000)]);
        bench.run("cut stock.txt design.fasta Far")
    };
    let denials = "not Not nOt noT NOt NoT nOT NOT non Non nOn noN NOn NoN nON NON";
    let others = "NotI knot canon none no not, (not insert,not linear circular é";
    for (shape, fragments) in
        [("circular", "5000 bp from 1000\n"), ("linear", "1000 bp from 0\n4000 bp from 1000\n")]
    {
        let read = answered(&format!("Far cuts at 1000 (bottom strand 1000)\n{fragments}"));
        assert_eq!(cut(shape), read);
        for (words, expected) in [(others, read), (denials, refused(NEGATED))] {
            for word in words.split(' ') {
                for start in ["", " ", "insert, ", "not "] {
                    for (gap, end) in [(" ", ""), ("\t", "\r"), ("   ", " "), ("\u{a0}", "")] {
                        let header = format!("{start}{word}{gap}{shape}{end}");
                        assert_eq!(cut(&header), expected, "{header:?}");
                    }
                }
            }
        }
    }
}

#[test]
fn a_header_that_ends_with_no_shape_is_refused() {
    let bench = Bench::new();
    let message = "design.fasta: the first line has to end with circular or linear\n";
    for header in ["", "insert", "not", "circular not", "not sure", "non-circular", "Circular"] {
        bench.design("design.fasta", header, 5_000, &[]);
        assert_eq!(bench.run("cut stock.txt design.fasta"), refused(message));
    }
}

#[test]
fn a_sequence_may_have_either_case_and_any_whitespace() {
    let bench = Bench::new();
    bench.save("design.fasta", ">linear\naaGA\n\ntat c AA\n");
    assert_eq!(
        bench.run("cut stock.txt design.fasta Far"),
        answered("Far cuts at 5 (bottom strand 5)\n5 bp from 0\n5 bp from 5\n")
    );
}

#[test]
fn a_file_with_no_sequence_or_with_two_records_is_refused() {
    let bench = Bench::new();
    for (text, message) in [
        (">linear\n", "design.fasta: the sequence is empty\n"),
        (
            ">linear\nAAGA\n>linear\nTATC\n",
            "design.fasta: the letter at position 4 isn't A, C, G or T\n",
        ),
    ] {
        bench.save("design.fasta", text);
        assert_eq!(bench.run("cut stock.txt design.fasta Far"), refused(message));
    }
}
