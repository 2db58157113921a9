//! Tests `screen`.
use crate::bench::{
    answered, assert_refusal_ends_with, fell_short, refused, run, Bench, Outcome, BLANK, FAR, NEAR,
    UNCUT,
};

#[test]
fn screen_succeeds_if_the_first_suggestion_catches_every_mistake() {
    let expected = "1. CamI + KenI catches 1 of 1, with a margin of 49%\n\
                    flipped.fasta, 49%: 482* 418* against 824* 76\n\
                    2. CamI + SomV catches 1 of 1, with a margin of 46%\n\
                    flipped.fasta, 46%: 728* 172* against 570* 330*\n";
    assert_eq!(
        run("screen enzymes.txt 50 10 100 10000 2 intended.fasta flipped.fasta"),
        answered(expected)
    );
}

#[test]
fn screen_answers_as_the_readme_shows() {
    let args = "screen enzymes.txt 50 10 100 10000 2 intended.fasta flipped.fasta no-insert.fasta";
    let expected = "1. CamI + KenI catches 2 of 2, with a margin of 39%\n\
                    flipped.fasta, 49%: 482* 418* against 824* 76\n\
                    no-insert.fasta, 39%: 500* against 824* 76\n\
                    2. CamI + SomV catches 2 of 2, with a margin of 34%\n\
                    flipped.fasta, 46%: 728* 172* against 570* 330*\n\
                    no-insert.fasta, 34%: 500* against 570* 330*\n";
    assert_eq!(run(args), answered(expected));
}

#[test]
fn screen_lists_what_each_digest_catches_and_misses() {
    let expected = "1. CamI + KenI catches 1 of 2, with a margin of 49%\n\
                    flipped.fasta, 49%: 482* 418* against 824* 76\n\
                    intended.fasta, missed: 824 76 against 824 76\n\
                    2. CamI + SomV catches 1 of 2, with a margin of 46%\n\
                    flipped.fasta, 46%: 728* 172* against 570* 330*\n\
                    intended.fasta, missed: 570 330 against 570 330\n";
    assert_eq!(
        run("screen enzymes.txt 50 10 100 10000 2 intended.fasta flipped.fasta intended.fasta"),
        fell_short(expected)
    );
}

#[test]
fn screen_counts_a_mistake_twice_if_it_is_given_twice() {
    let args = "screen stock.txt 50 10 200 10000 10 ring.fasta straight.fasta straight.fasta";
    let expected = "1. Far catches 2 of 2, with a margin of 80%\n\
                    straight.fasta, 80%: 4000* 1000* against 5000*\n\
                    straight.fasta, 80%: 4000* 1000* against 5000*\n";
    assert_eq!(Bench::with_both_shapes().run(args), answered(expected));
}

#[test]
fn screen_misses_an_extra_copy_of_a_repeat() {
    let bench = Bench::new();
    let sites = [(FAR, 1_000), (FAR, 2_000), (FAR, 3_000), (FAR, 4_000)];
    bench.design("intended.fasta", "circular", 6_000, &sites[..3]);
    bench.design("mistake.fasta", "circular", 7_000, &sites);
    assert_eq!(
        bench.run("screen stock.txt 50 10 200 10000 10 intended.fasta mistake.fasta"),
        fell_short("no digest catches any mistake\n")
    );
}

#[test]
fn screen_says_when_nothing_is_caught() {
    // A shortest and a longest that are equal are accepted.
    for gel in ["50 99 100 10000", "50 10 200 200"] {
        assert_eq!(
            run(&format!("screen enzymes.txt {gel} 2 intended.fasta flipped.fasta intended.fasta")),
            fell_short("no digest catches any mistake\n")
        );
    }
}

#[test]
fn screen_warns_under_each_suggestion_that_leaves_a_ring_uncut() {
    let bench = Bench::new();
    bench.save("two.txt", "Far GATATC 3 3\nNear CCCGGG 3 3\n");
    bench.design("both.fasta", "made up, circular", 1_000, &[(FAR, 3), (NEAR, 503)]);
    bench.design("far.fasta", "made up, circular", 1_000, &[(FAR, 3)]);
    bench.design("short.fasta", "made up, circular", 800, &[(FAR, 3)]);
    let expected = format!(
        "1. Far + Near catches 2 of 2, with a margin of 37%\n\
         far.fasta, 50%: 1000* against 500* 500*\n\
         short.fasta, 37%: 800* against 500* 500*\n\
         2. Far catches 1 of 2, with a margin of 20%\n\
         far.fasta, missed: 1000 against 1000\n\
         short.fasta, 20%: 800* against 1000*\n\
         3. Near catches 1 of 2, with a margin of 20%\n\
         far.fasta, missed: 1000 against 1000\n\
         short.fasta, 20%: 800* against 1000*\n\
         {UNCUT}"
    );
    let args =
        format!("screen two.txt 50 10 200 {0} {0} both.fasta far.fasta short.fasta", i64::MAX);
    assert_eq!(bench.run(&args), answered(&expected));
}

#[test]
fn screen_warns_under_each_suggestion_that_leaves_a_good_clone_with_no_band() {
    let bench = Bench::new();
    let sites = [(FAR, 1_000), (NEAR, 3_000), (NEAR, 7_000)];
    bench.design("intended.fasta", "circular", 12_000, &sites);
    let sites = [(FAR, 1_000), (FAR, 2_000), (NEAR, 3_000), (NEAR, 8_000)];
    bench.design("mistake.fasta", "circular", 12_000, &sites);

    let args = "stock.txt 50 10 200 10000 10 intended.fasta mistake.fasta";
    let far = format!(
        "1. Far catches 1 of 1, with a margin of 91%\n\
         mistake.fasta, 91%: 11000 1000* against 12000\n\
         {BLANK}"
    );
    let others = "2. Far + Near catches 1 of 1, with a margin of 50%\n\
                  mistake.fasta, 50%: 5000* 5000* 1000* 1000* against 6000* 4000* 2000*\n\
                  3. Near catches 1 of 1, with a margin of 20%\n\
                  mistake.fasta, 20%: 7000* 5000* against 8000* 4000*\n";
    assert_eq!(bench.run(&format!("screen {args}")), answered(&format!("{far}{others}")));
    assert_eq!(bench.run(&format!("screen --bands 1 {args}")), answered(&far));
}

#[test]
fn screen_warns_of_an_uncut_ring_before_a_blank_lane() {
    let bench = Bench::new();
    bench.design("intended.fasta", "circular", 12_000, &[]);
    bench.design("mistake.fasta", "circular", 12_000, &[(FAR, 1_000), (FAR, 2_000)]);
    let expected = format!(
        "1. Far catches 1 of 1, with a margin of 91%\n\
         mistake.fasta, 91%: 11000 1000* against 12000\n\
         {UNCUT}{BLANK}"
    );
    assert_eq!(
        bench.run("screen stock.txt 50 10 200 10000 10 intended.fasta mistake.fasta"),
        answered(&expected)
    );
}

#[test]
fn screen_leaves_out_digests_with_more_bands_than_the_limit() {
    let args = "enzymes.txt 50 10 400 10000 2 intended.fasta flipped.fasta";
    let expected = "1. CamI + SomV catches 1 of 1, with a margin of 20%\n\
                    flipped.fasta, 20%: 728* 172 against 570* 330\n\
                    2. BosI + KenI catches 1 of 1, with a margin of 14%\n\
                    flipped.fasta, 14%: 571* 329 against 671* 229\n";
    assert_eq!(run(&format!("screen --bands 1 {args}")), answered(expected));

    let Outcome { code, output, .. } = run(&format!("screen {args}"));
    assert_eq!(code, 0);
    assert_eq!(
        output.lines().step_by(2).collect::<Vec<_>>(),
        [
            "1. CamI + KenI catches 1 of 1, with a margin of 49%",
            "2. BosI + SomV catches 1 of 1, with a margin of 22%"
        ]
    );
}

#[test]
fn screen_names_the_band_limit_when_nothing_is_suggested() {
    for (limit, gel) in [(1, "50 10 50 10000"), (5, "50 99 100 10000")] {
        assert_eq!(
            run(&format!(
                "screen --bands {limit} enzymes.txt {gel} 2 intended.fasta flipped.fasta"
            )),
            fell_short(&format!("no digest catches any mistake with a band limit of {limit}\n"))
        );
    }
}

#[test]
fn screen_says_which_number_is_wrong() {
    for (numbers, ending) in [
        ("0 10 200 10000 2", "the resolution has to be at least 1\n"),
        ("50 0 200 10000 2", "the percentage has to be from 1 to 99\n"),
        ("50 100 200 10000 2", "the percentage has to be from 1 to 99\n"),
        ("50 10 0 10000 2", "the shortest visible length has to be at least 1\n"),
        ("50 10 200 199 2", "the longest visible length can't be less than the shortest\n"),
        ("50 10 200 10000 0", "the count of suggestions has to be at least 1\n"),
        ("50 10 200 10000 -1", "the count of suggestions has to be at least 1\n"),
        ("fine 10 200 10000 2", "the resolution has to be a whole number of bases\n"),
        ("50 10% 200 10000 2", "the percentage has to be a whole number\n"),
        ("50 10 1.5 10000 2", "the shortest visible length has to be a whole number of bases\n"),
        ("50 10 200 10kb 2", "the longest visible length has to be a whole number of bases\n"),
        ("50 10 200 10000 all", "the count of suggestions has to be a whole number\n"),
    ] {
        assert_refusal_ends_with(
            &format!("screen enzymes.txt {numbers} intended.fasta flipped.fasta"),
            ending,
        );
    }
}

#[test]
fn screen_says_what_is_wrong_with_a_band_limit() {
    let args = "enzymes.txt 50 10 400 10000 2 intended.fasta flipped.fasta";
    for (limit, ending) in [
        ("0", "the band limit has to be at least 1\n"),
        ("-1", "the band limit has to be at least 1\n"),
        ("five", "the band limit has to be a whole number\n"),
        ("1.5", "the band limit has to be a whole number\n"),
        ("", "the band limit has to be a whole number\n"),
    ] {
        assert_refusal_ends_with(&format!("screen --bands {limit} {args}"), ending);
    }
    assert_eq!(run("screen --bands"), refused("the band limit is missing\n"));
}

#[test]
fn screen_shows_the_usage_if_it_has_too_few_arguments() {
    for args in ["screen", "screen --bands 5", "screen --bands 5 enzymes.txt 50 10 400 10000 2"] {
        let Outcome { code, output, error } = run(args);
        assert_eq!((code, output.as_str()), (2, ""));
        assert!(error.contains("ringcheck screen [--bands LIMIT] CATALOG"), "{args}: {error}");
    }
}
