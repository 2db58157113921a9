//! Calls the library as the design tool would.
use stet_restriction::{stet::Error::Failed, *};

fn define(name: &str, pattern: &str, top_offset: i32, bottom_offset: i32) -> Definition {
    Definition { name: name.into(), pattern: pattern.into(), top_offset, bottom_offset }
}

fn lengths(catalog: &Catalog, letters: &str, topology: Topology, names: &[&str]) -> Vec<usize> {
    let names: Vec<String> = names.iter().map(|name| name.to_string()).collect();
    let found = digest(catalog, &Dna::new(letters, topology).unwrap(), &names).unwrap();
    let mut lengths: Vec<usize> = found.fragments.iter().map(|piece| piece.length).collect();
    lengths.sort();
    lengths
}

#[test]
fn one_catalog_serves_rings_and_straight_molecules() {
    let catalog = Catalog::new(&[define("BosI", "GAATTC", 1, 5)]).unwrap();
    assert_eq!(lengths(&catalog, "TTCAGAATTCAAAGAA", Topology::Circular, &["BosI"]), [7, 9]);
    assert_eq!(lengths(&catalog, "TTCAGAATTCAAAGAA", Topology::Linear, &["BosI"]), [5, 11]);
}

#[test]
fn threads_share_a_catalog() {
    let catalog = &Catalog::new(&[define("BosI", "GAATTC", 1, 5)]).unwrap();
    std::thread::scope(|scope| {
        for spacer in 1..=4 {
            scope.spawn(move || {
                let letters = format!("GAATTCGAATTC{}", "A".repeat(spacer));
                for _ in 0..1_000 {
                    let found = lengths(catalog, &letters, Topology::Circular, &["BosI"]);
                    assert_eq!(found, [6, 6 + spacer]);
                }
            });
        }
    });
}

#[test]
fn bad_input_fails_with_its_own_type() {
    assert!(matches!(Dna::new("ACNT", Topology::Linear), Err(Failed(BadSequence::NotABase(2)))));
    assert!(matches!(
        Catalog::new(&[define("BosI", "GAXTTC", 1, 5)]),
        Err(Failed(BadCatalog::BadPattern { problem: BadPattern::UnknownLetter(2), .. }))
    ));
}

#[test]
fn a_resolution_below_one_is_rejected() {
    let catalog =
        Catalog::new(&[define("BosI", "GAATTC", 1, 5), define("CamI", "GGATCC", 1, 5)]).unwrap();
    let ring = Dna::new("GAATTCGGATCC", Topology::Circular).unwrap();
    for resolution in [0, -1, i64::MIN] {
        assert!(matches!(
            best_pair(&catalog, &ring, &ring, resolution, 1),
            Err(stet::Error::Call(_))
        ));
    }
    for resolution in [1, i64::MAX] {
        assert!(best_pair(&catalog, &ring, &ring, resolution, 1).unwrap().is_none());
    }
}

#[test]
fn a_shortest_visible_length_below_one_is_rejected() {
    let catalog =
        Catalog::new(&[define("BosI", "GAATTC", 1, 5), define("CamI", "GGATCC", 1, 5)]).unwrap();
    let ring = Dna::new("GAATTCGGATCC", Topology::Circular).unwrap();
    for shortest in [0, -1, i64::MIN] {
        assert!(matches!(
            best_pair(&catalog, &ring, &ring, 1, shortest),
            Err(stet::Error::Call(_))
        ));
    }
    for shortest in [1, i64::MAX] {
        assert!(best_pair(&catalog, &ring, &ring, 1, shortest).unwrap().is_none());
    }
}

#[test]
fn a_band_limit_below_one_is_rejected() {
    let catalog = Catalog::new(&[define("BosI", "GAATTC", 1, 5)]).unwrap();
    let intended = Dna::new("GAATTCAAAAAA", Topology::Circular).unwrap();
    let shorter = Dna::new("GAATTC", Topology::Circular).unwrap();
    let gel = Gel { resolution: 1, percentage: 10, shortest: 1, longest: 100 };
    let answer = |limit| screen(&catalog, &intended, &[&shorter], &gel, 1, limit);
    for limit in [0, -1, i64::MIN] {
        assert!(matches!(answer(Some(limit)), Err(stet::Error::Call(_))));
    }
    for limit in [Some(1), Some(i64::MAX), None] {
        assert_eq!(answer(limit).unwrap().len(), 1);
    }
}
