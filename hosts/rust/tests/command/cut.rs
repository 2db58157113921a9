//! Tests `cut`.
use crate::bench::{answered, run, Bench};

#[test]
fn cut_lists_the_cuts_and_the_fragments() {
    let expected = "BosI cuts at 898 (bottom strand 2)\n\
                    KenI cuts at 227 (bottom strand 231)\n\
                    671 bp from 227\n\
                    229 bp from 898\n";
    assert_eq!(run("cut enzymes.txt intended.fasta BosI KenI"), answered(expected));
}

#[test]
fn cut_answers_for_each_name_that_it_is_given() {
    let expected = "Near doesn't cut\n\
                    Far cuts at 1000 (bottom strand 1000)\n\
                    Far cuts at 1000 (bottom strand 1000)\n\
                    1000 bp from 0\n\
                    4000 bp from 1000\n";
    let bench = Bench::with_both_shapes();
    assert_eq!(bench.run("cut stock.txt straight.fasta Near Far Far"), answered(expected));
    assert_eq!(bench.run("cut stock.txt straight.fasta"), answered("5000 bp from 0\n"));
}
