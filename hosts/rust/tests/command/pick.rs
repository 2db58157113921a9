//! Tests `pick`.
use crate::bench::{
    answered, assert_refusal_ends_with, fell_short, run, Bench, Outcome, FAR, INNER, NEAR, UNCUT,
};

const PICK: &str = "pick stock.txt first.fasta second.fasta 50";

#[test]
fn pick_shows_which_way_an_insert_went_in() {
    let expected = "CamI + KenI, with a gap of 342 bp\n\
                    intended.fasta: 824* 76*\n\
                    flipped.fasta: 482* 418*\n";
    assert_eq!(run("pick enzymes.txt intended.fasta flipped.fasta 50"), answered(expected));
}

#[test]
fn pick_tells_a_ring_from_the_same_letters_left_straight() {
    let expected = "Far + Near, with a gap of 4000 bp\n\
                    ring.fasta: 5000*\n\
                    straight.fasta: 4000* 1000*\n\
                    note: Near cuts neither design\n";
    let bench = Bench::with_both_shapes();
    assert_eq!(bench.run("pick stock.txt ring.fasta straight.fasta 50"), answered(expected));
}

#[test]
fn pick_stars_only_what_can_be_seen_which_by_default_is_the_resolution() {
    for (numbers, bands) in [("50 100", "824* 76"), ("100", "824* 76"), ("100 1", "824* 76*")] {
        let expected = format!(
            "CamI + KenI, with a gap of 342 bp\n\
             intended.fasta: {bands}\n\
             flipped.fasta: 482* 418*\n"
        );
        assert_eq!(
            run(&format!("pick enzymes.txt intended.fasta flipped.fasta {numbers}")),
            answered(&expected)
        );
    }
}

#[test]
fn pick_notes_an_enzyme_that_cuts_neither_design() {
    let bench = Bench::new();
    let sites = [(FAR, 1_000), (FAR, 2_000), (NEAR, 3_000), (NEAR, 4_000)];
    bench.design("first.fasta", "circular", 6_000, &sites);
    let sites = [(FAR, 1_000), (FAR, 4_000), (NEAR, 2_000), (NEAR, 3_000)];
    bench.design("second.fasta", "circular", 6_000, &sites);
    let expected = "Far + Inner, with a gap of 2000 bp\n\
                    first.fasta: 5000* 1000*\n\
                    second.fasta: 3000* 3000*\n\
                    note: Inner cuts neither design\n";
    assert_eq!(bench.run(PICK), answered(expected));
}

#[test]
fn pick_gives_its_notes_in_the_order_of_the_pair_and_before_the_warning() {
    let bench = Bench::new();
    bench.design("first.fasta", "circular", 3_000, &[]);
    bench.design("second.fasta", "circular", 2_000, &[]);
    let expected = format!(
        "Far + Near, with a gap of 1000 bp\n\
         first.fasta: 3000*\n\
         second.fasta: 2000*\n\
         note: Far cuts neither design\n\
         note: Near cuts neither design\n\
         {UNCUT}"
    );
    assert_eq!(bench.run(PICK), answered(&expected));
}

#[test]
fn pick_has_no_note_for_an_enzyme_that_cuts_only_one_design() {
    let bench = Bench::new();
    bench.save("stock.txt", "Far GATATC 3 3\nNear CCCGGG 3 3\n");
    bench.design("first.fasta", "linear", 3_000, &[(FAR, 1_000)]);
    bench.design("second.fasta", "linear", 3_000, &[(NEAR, 1_500)]);
    let expected = "Far + Near, with a gap of 500 bp\n\
                    first.fasta: 2000* 1000*\n\
                    second.fasta: 1500* 1500*\n";
    assert_eq!(bench.run(PICK), answered(expected));
}

#[test]
fn pick_notes_just_the_enzymes_that_cut_neither_design_wherever_their_sites_are() {
    let bench = Bench::new();
    // Reach's cut is past the end of either design, so its site cuts only a ring.
    let enzymes = [("Far", FAR, 3), ("Near", NEAR, 3), ("Reach", INNER, 5_000)];
    let shapes = ["circular", "linear"];
    for pair in [[0, 1], [1, 0], [0, 2], [2, 0]].map(|pair| pair.map(|at| enzymes[at])) {
        let lines = pair.map(|(name, pattern, at)| format!("{name} {pattern} {at} {at}\n"));
        bench.save("stock.txt", &lines.concat());

        // Each design has either shape, with or without a site for each enzyme.
        for case in 0..64 {
            let mut has_cut = [false; 2];
            for (name, length, bits) in
                [("first.fasta", 4_000, case), ("second.fasta", 900, case / 8)]
            {
                let shape = shapes[bits / 4 % 2];
                let mut sites = Vec::new();
                for (at, (enzyme, pattern, _)) in pair.into_iter().enumerate() {
                    if bits >> at & 1 == 1 {
                        sites.push((pattern, 300 + 200 * at));
                        has_cut[at] |= enzyme != "Reach" || shape == "circular";
                    }
                }
                bench.design(name, shape, length, &sites);
            }

            let notes: String = (0..2)
                .filter(|&at| !has_cut[at])
                .map(|at| format!("note: {} cuts neither design\n", pair[at].0))
                .collect();
            let Outcome { code, output, .. } = bench.run(PICK);
            let rest: String = output.split_inclusive('\n').skip(3).collect();
            let before_warning = rest.strip_suffix(UNCUT).unwrap_or(&rest);
            assert_eq!((code, before_warning), (0, notes.as_str()), "{pair:?}, case {case}");
        }
    }
}

#[test]
fn pick_says_when_no_pair_will_do() {
    let expected = "no pair tells them apart at 500 bp\n";
    assert_eq!(run("pick enzymes.txt intended.fasta flipped.fasta 500"), fell_short(expected));
}

#[test]
fn pick_names_a_shortest_visible_length_that_was_given_when_no_pair_will_do() {
    for (resolution, shortest) in [(50, 2_000), (500, 500)] {
        let expected = format!(
            "no pair tells them apart at {resolution} bp, \
             with a shortest visible length of {shortest} bp\n"
        );
        assert_eq!(
            run(&format!("pick enzymes.txt intended.fasta flipped.fasta {resolution} {shortest}")),
            fell_short(&expected)
        );
    }
}

#[test]
fn a_pick_that_finds_no_pair_states_every_number_that_it_was_given() {
    let pick =
        |numbers: &str| run(&format!("pick enzymes.txt intended.fasta flipped.fasta {numbers}"));
    let mut refusals = 0;
    for resolution in ["1", "50", "342", "343", "500"] {
        for shortest in ["", "1", "50", "343", "500", "824", "901", "2000"] {
            let given = format!("{resolution} {shortest}");
            let Outcome { code, output, .. } = pick(&given);
            if code == 0 {
                continue;
            }
            refusals += 1;
            let stated: Vec<&str> =
                output.split(' ').filter(|word| word.parse::<i64>().is_ok()).collect();
            assert_eq!(pick(&stated.join(" ")).code, 1, "with {given}, this is false: {output}");
            assert_eq!(stated.join(" "), given.trim());
        }
    }
    assert!(refusals >= 20);
}

#[test]
fn pick_says_which_number_is_wrong() {
    for (numbers, ending) in [
        ("50 0", "the shortest visible length has to be at least 1\n"),
        ("50 -1", "the shortest visible length has to be at least 1\n"),
        ("50 short", "the shortest visible length has to be a whole number of bases\n"),
        ("50 1.5", "the shortest visible length has to be a whole number of bases\n"),
        ("0", "the resolution has to be at least 1\n"),
        ("0 50", "the resolution has to be at least 1\n"),
        ("fine 50", "the resolution has to be a whole number of bases\n"),
        ("50 50 50", "RESOLUTION [SHORTEST_VISIBLE]\n"),
    ] {
        assert_refusal_ends_with(
            &format!("pick enzymes.txt intended.fasta flipped.fasta {numbers}"),
            ending,
        );
    }
}
