//! Runs the library at real sizes: a bacterial genome, and a supplier's whole catalog.
use stet_restriction::*;

/// Returns letters that look random, and are the same for the same seed.
fn letters(alphabet: &[u8], count: usize, mut seed: u64) -> String {
    let mut next = || {
        seed = seed.wrapping_mul(6364136223846793005).wrapping_add(1442695040888963407);
        alphabet[(seed >> 33) as usize % alphabet.len()] as char
    };
    (0..count).map(|_| next()).collect()
}

fn ring(letters: &str) -> Dna {
    Dna::new(letters, Topology::Circular).unwrap()
}

fn sorted_lengths(fragments: &[Fragment]) -> Vec<usize> {
    let mut lengths: Vec<usize> = fragments.iter().map(|fragment| fragment.length).collect();
    lengths.sort();
    lengths
}

#[test]
fn a_ring_of_five_million_bases_has_the_same_lengths_from_inside_a_site() {
    let genome = letters(b"ACGT", 5_000_000, 1);
    let definition = Definition {
        name: "BosI".into(),
        pattern: "GAATTC".into(),
        top_offset: 1,
        bottom_offset: 5,
    };
    let catalog = Catalog::new(&[definition]).unwrap();
    let cut = |letters: &str| digest(&catalog, &ring(letters), &["BosI".into()]).unwrap();

    let found = cut(&genome);
    let expected: Vec<usize> = genome.match_indices("GAATTC").map(|(start, _)| start + 1).collect();
    assert_eq!(found.enzymes[0].cuts.iter().map(|cut| cut.top).collect::<Vec<_>>(), expected);
    assert_eq!(sorted_lengths(&found.fragments).iter().sum::<usize>(), genome.len());

    let (head, tail) = genome.split_at(expected[500] + 2);
    let rotated = cut(&format!("{tail}{head}"));
    assert_eq!(sorted_lengths(&rotated.fragments), sorted_lengths(&found.fragments));
}

fn three_hundred_enzymes() -> Catalog {
    let definitions: Vec<Definition> = (0..300)
        .map(|index| Definition {
            name: format!("E{index}"),
            pattern: letters(b"ACGTACGTACGTRYN", 4 + index % 5, index as u64),
            top_offset: 1,
            bottom_offset: 5,
        })
        .collect();
    Catalog::new(&definitions).unwrap()
}

#[test]
fn three_hundred_enzymes_find_a_deletion_in_a_large_plasmid() {
    let catalog = three_hundred_enzymes();
    let intended = letters(b"ACGT", 20_000, 2);
    let shortened = format!("{}{}", &intended[..7_000], &intended[7_600..]);

    let choice = best_pair(&catalog, &ring(&intended), &ring(&shortened), 100, 1).unwrap().unwrap();
    assert!(choice.gap >= 600 && !choice.leaves_ring_uncut);
    assert_eq!(sorted_lengths(&choice.first.fragments).iter().sum::<usize>(), 20_000);
    assert_eq!(sorted_lengths(&choice.second.fragments).iter().sum::<usize>(), 19_400);
}

/// Screens a ring of 10,000 bases against five misassemblies, for ten suggestions.
fn screen_six_rings(band_limit: Option<i64>) -> Vec<Suggestion> {
    let parts = [3, 4, 5, 6, 7].map(|seed| letters(b"ACGT", 2_000, seed));
    let assemble = |order: [usize; 5]| ring(&order.map(|at| parts[at].as_str()).concat());
    let intended = assemble([0, 1, 2, 3, 4]);
    let mistakes =
        [[1, 0, 2, 3, 4], [0, 2, 1, 3, 4], [0, 1, 3, 2, 4], [0, 1, 1, 3, 4], [0, 1, 2, 3, 3]]
            .map(assemble);
    let gel = Gel { resolution: 50, percentage: 10, shortest: 200, longest: 10_000 };

    screen(&three_hundred_enzymes(), &intended, &mistakes.each_ref(), &gel, 10, band_limit).unwrap()
}

#[test]
fn three_hundred_enzymes_screen_six_rings_of_ten_thousand_bases() {
    let found = screen_six_rings(None);
    assert_eq!(found.len(), 10);
    assert!(found.windows(2).all(|pair| pair[0].margin >= pair[1].margin));
    for suggestion in &found {
        assert!(!suggestion.leaves_ring_uncut && suggestion.verdicts.len() == 5);
        assert_eq!(sorted_lengths(&suggestion.fragments).iter().sum::<usize>(), 10_000);
        for verdict in &suggestion.verdicts {
            assert!(verdict.margin >= 10);
            assert_eq!(sorted_lengths(&verdict.fragments).iter().sum::<usize>(), 10_000);
        }
    }
}

/// Returns the most visible lengths that a suggestion lists for any one design.
fn most_bands(suggestion: &Suggestion) -> usize {
    let bands = |fragments: &[Fragment]| {
        let mut lengths = sorted_lengths(fragments);
        lengths.retain(|length| (200..=10_000).contains(length));
        lengths.dedup();
        lengths.len()
    };
    let mistakes = suggestion.verdicts.iter().map(|verdict| bands(&verdict.fragments));
    mistakes.fold(bands(&suggestion.fragments), usize::max)
}

#[test]
fn a_band_limit_keeps_crowded_lanes_out_of_a_large_screen() {
    assert!(screen_six_rings(None).iter().any(|suggestion| most_bands(suggestion) > 3));

    let found = screen_six_rings(Some(3));
    assert_eq!(found.len(), 10);
    assert!(found.iter().all(|suggestion| most_bands(suggestion) <= 3));
}
