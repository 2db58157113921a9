//! Tests how every command reads a catalog.
use crate::bench::{answered, refused, Bench, Outcome, FAR};

/// Runs each command on the sample designs, with this text as the catalog.
fn with_catalog(bench: &Bench, name: &str, text: &str) -> [Outcome; 5] {
    bench.save(name, text);
    [
        format!("cut {name} intended.fasta"),
        format!("cut {name} intended.fasta Far"),
        format!("pick {name} intended.fasta flipped.fasta 50"),
        format!("screen {name} 50 10 200 10000 10 intended.fasta flipped.fasta"),
        format!("screen --bands 1 {name} 50 10 200 10000 10 intended.fasta flipped.fasta"),
    ]
    .map(|args| bench.run(&args))
}

#[test]
fn every_command_refuses_a_catalog_with_no_enzymes() {
    let bench = Bench::new();
    for text in ["", "# Made-up enzymes.\n\n# name pattern\n"] {
        for found in with_catalog(&bench, "empty.txt", text) {
            assert_eq!(found, refused("empty.txt: the catalog has no enzymes\n"));
        }
    }
}

#[test]
fn a_catalog_of_one_enzyme_will_do_for_a_screen_but_not_for_a_pick() {
    let bench = Bench::new();
    bench.save("stock.txt", "Far GATATC 3 3\n");
    bench.design("first.fasta", "linear", 3_000, &[(FAR, 1_000)]);
    bench.design("second.fasta", "linear", 3_000, &[]);
    let expected = "1. Far catches 1 of 1, with a margin of 66%\n\
                    second.fasta, 66%: 3000* against 2000* 1000*\n";
    assert_eq!(
        bench.run("screen stock.txt 50 10 200 10000 10 first.fasta second.fasta"),
        answered(expected)
    );
    assert_eq!(
        bench.run("pick stock.txt first.fasta second.fasta 50"),
        refused("the catalog has fewer than two enzymes\n")
    );
}

#[test]
fn a_catalog_is_refused_as_empty_exactly_when_no_line_defines_an_enzyme() {
    let bench = Bench::new();
    let far = "Far GATATC 3 3";
    let accepted = with_catalog(&bench, "stock.txt", far);
    assert_eq!(accepted.each_ref().map(|found| found.code), [0, 0, 2, 1, 1]);
    let refusals = [(); 5].map(|_| refused("stock.txt: the catalog has no enzymes\n"));

    let fillers = ["", " \t", "\u{feff}", "#", "  # Far GATATC 3 3"];
    for first in fillers {
        for last in fillers {
            for end in ["\n", "\r\n", "\r"] {
                for (middle, expected) in [("", &refusals), (far, &accepted)] {
                    let text = [first, middle, last].join(end);
                    assert_eq!(&with_catalog(&bench, "stock.txt", &text), expected, "{text:?}");
                }
            }
        }
    }
}

#[test]
fn a_bad_line_is_refused_by_its_number_and_a_repeated_name_by_that_name() {
    let bench = Bench::with_both_shapes();
    let unreadable = "bad.txt: line 4 isn't a name, a pattern and two offsets\n";
    for (line, message) in [
        ("Near CCCGGG 3 3 # blunt", unreadable),
        ("Near CCCGGG 2147483648 3", unreadable),
        ("Far CCCGGG 3 3", "bad.txt: two enzymes are named Far\n"),
    ] {
        bench.save("bad.txt", &format!("# Made-up enzymes.\n\nFar GATATC 3 3\n{line}\n"));
        assert_eq!(bench.run("cut bad.txt ring.fasta Far"), refused(message), "{line}");
    }
}
