//! Runs the library at real sizes: a bacterial genome, and a supplier's whole catalog.
use stet_restriction::*;

/// Returns letters that look random, and are the same for the same seed.
fn letters(alphabet: &[u8], count: usize, mut seed: u64) -> String {
    let mut next = || {
        seed = seed.wrapping_mul(6364136223846793005).wrapping_add(1442695040888963407);
        alphabet[(seed >> 33) as usize % alphabet.len()] as char
    };
    (0..count).map(|_| next()).collect()
}

fn ring(letters: &str) -> Dna {
    Dna::new(letters, Topology::Circular).unwrap()
}

fn sorted_lengths(fragments: &[Fragment]) -> Vec<usize> {
    let mut lengths: Vec<usize> = fragments.iter().map(|fragment| fragment.length).collect();
    lengths.sort();
    lengths
}

#[test]
fn a_ring_of_five_million_bases_has_the_same_lengths_from_inside_a_site() {
    let genome = letters(b"ACGT", 5_000_000, 1);
    let definition = Definition {
        name: "BosI".into(),
        pattern: "GAATTC".into(),
        top_offset: 1,
        bottom_offset: 5,
    };
    let catalog = Catalog::new(&[definition]).unwrap();
    let cut = |letters: &str| digest(&catalog, &ring(letters), &["BosI".into()]).unwrap();

    let found = cut(&genome);
    let expected: Vec<usize> = genome.match_indices("GAATTC").map(|(start, _)| start + 1).collect();
    assert_eq!(found.enzymes[0].cuts.iter().map(|cut| cut.top).collect::<Vec<_>>(), expected);
    assert_eq!(sorted_lengths(&found.fragments).iter().sum::<usize>(), genome.len());

    let (head, tail) = genome.split_at(expected[500] + 2);
    let rotated = cut(&format!("{tail}{head}"));
    assert_eq!(sorted_lengths(&rotated.fragments), sorted_lengths(&found.fragments));
}

#[test]
fn three_hundred_enzymes_find_a_deletion_in_a_large_plasmid() {
    let definitions: Vec<Definition> = (0..300)
        .map(|index| Definition {
            name: format!("E{index}"),
            pattern: letters(b"ACGTACGTACGTRYN", 4 + index % 5, index as u64),
            top_offset: 1,
            bottom_offset: 5,
        })
        .collect();
    let catalog = Catalog::new(&definitions).unwrap();
    let intended = letters(b"ACGT", 20_000, 2);
    let shortened = format!("{}{}", &intended[..7_000], &intended[7_600..]);

    let choice = best_pair(&catalog, &ring(&intended), &ring(&shortened), 100, 1).unwrap().unwrap();
    assert!(choice.gap >= 600 && !choice.leaves_ring_uncut);
    assert_eq!(sorted_lengths(&choice.first.fragments).iter().sum::<usize>(), 20_000);
    assert_eq!(sorted_lengths(&choice.second.fragments).iter().sum::<usize>(), 19_400);
}
