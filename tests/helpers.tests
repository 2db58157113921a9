// What the tests of several exports share.

import /src/catalog { Catalog, Definition }
import /src/dna { Topology }
import /src/fragments { Fragment }
import ./model { Design }

// Returns the lengths in the order that they're listed.
pub fn listed_lengths(fragments: [Fragment]) -> List<Int> {
  fragments.map(fragment => Int(fragment.length))
}

pub fn sorted_lengths(fragments: [Fragment]) -> List<Int> { listed_lengths(fragments).sorted() }

// Returns a design that's all A's, but for patterns whose middles are at these positions.
pub fn planted(topology: Topology, length: Size, sites: [(Str, Size)]) -> Design {
  var letters = "a".repeat(length)
  for (pattern, middle) in sites {
    start = middle - pattern.size / 2
    letters = letters[..start] + pattern.lower_ascii() + letters[start + pattern.size..]
  }

  Design { letters, topology }
}

pub fn opposite_overhangs() -> Catalog {
  Catalog.new([
    Definition { name: "BosI", pattern: "GAATTC", top_offset: 1, bottom_offset: 5 },
    Definition { name: "PaxI", pattern: "CTGCAG", top_offset: 5, bottom_offset: 1 },
  ])
}

// Returns a straight design with `spacer` bases between the sites of `opposite_overhangs`. Its
// middle fragment is 8 bases shorter on its bottom strand.
pub fn insert(spacer: Size) -> Design {
  planted(:linear, 72 + spacer, [("GAATTC", 23), ("CTGCAG", 29 + spacer)])
}
