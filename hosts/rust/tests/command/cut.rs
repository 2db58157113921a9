//! Tests `cut`.
use crate::bench::{answered, run};

#[test]
fn cut_lists_the_cuts_and_the_fragments() {
    let expected = "BosI cuts at 898 (bottom strand 2)\n\
                    KenI cuts at 227 (bottom strand 231)\n\
                    671 bp from 227\n\
                    229 bp from 898\n";
    assert_eq!(run("cut enzymes.txt intended.fasta BosI KenI"), answered(expected));
}
