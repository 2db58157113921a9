// Cuts a molecule with several enzymes at once.

import ./dna { Dna, Strand }
import ./enzyme { Cut, Enzyme, is_in_order }
import ./fragments { Fragment, is_split, split, starts_at, tiles }

// One enzyme's cuts, in order of position.
pub data EnzymeCuts { enzyme: Text, cuts: List<Cut> }

// What a set of enzymes does to a molecule.
pub data Digest {
  // An entry for each enzyme that was named, in the same order.
  enzymes: List<EnzymeCuts>,
  // The pieces of the top strand, in order of position. An uncut molecule is one piece.
  fragments: List<Fragment>,
}

// Says whether these are exactly the enzymes' cuts, and the fragments between them.
pub spec fn is_digest(found: Digest, enzymes: [Enzyme], dna: Dna) -> Bool {
  found.enzymes.size == enzymes.size
    and (every at in 0..enzymes.size { lists_cuts(found.enzymes[at], enzymes[at], dna) })
    and are_fragments(found.fragments, enzymes, dna, :top)
}

pub spec fn are_fragments(
  fragments: [Fragment],
  enzymes: [Enzyme],
  dna: Dna,
  strand: Strand,
) -> Bool {
  tiles(fragments, dna.bases.size) and every position: Size {
    starts_at(fragments, position) == is_boundary(enzymes, dna, strand, position)
  }
}

pub spec fn lists_cuts(entry: EnzymeCuts, enzyme: Enzyme, dna: Dna) -> Bool {
  entry.enzyme == enzyme.name
    and is_in_order(entry.cuts)
    and every cut: Cut { entry.cuts.has(cut) == enzyme.makes(dna, cut) }
}

// A fragment starts at each break, and at position 0 unless the molecule is a ring that was cut.
pub spec fn is_boundary(enzymes: [Enzyme], dna: Dna, strand: Strand, position: Int) -> Bool {
  breaks_at(enzymes, dna, strand, position)
    or (position == 0 and (dna.topology is :linear or not is_cut(enzymes, dna)))
}

pub spec fn breaks_at(enzymes: [Enzyme], dna: Dna, strand: Strand, position: Int) -> Bool {
  any enzyme in enzymes {
    any cut: Cut { enzyme.makes(dna, cut) and cut.on(strand) == position }
  }
}

pub spec fn is_cut(enzymes: [Enzyme], dna: Dna) -> Bool {
  any enzyme in enzymes {
    any cut: Cut { enzyme.makes(dna, cut) }
  }
}

pub spec fn leaves_ring_uncut(enzymes: [Enzyme], dna: Dna) -> Bool {
  dna.topology is :circular and not is_cut(enzymes, dna)
}

pub proof fn split_at_every_break(
  fragments: [Fragment],
  breaks: [Size],
  enzymes: [Enzyme],
  dna: Dna,
  strand: Strand,
) {
  require is_split(fragments, dna, breaks)
  require every position: Size {
    breaks.has(position) == breaks_at(enzymes, dna, strand, position)
  }

  claim are_fragments(fragments, enzymes, dna, strand)
}

pub fn Digest.of(enzymes: [Enzyme], dna: Dna) -> Digest {
  claim result.fragments.sum(fragment => fragment.length) == dna.bases.size
  claim is_digest(result, enzymes, dna)

  var entries = List<EnzymeCuts>(), breaks = List<Size>()
  for at, enzyme in enzymes {
    invariant entries.size == at and every i in 0..at { lists_cuts(entries[i], enzymes[i], dna) }
    invariant every position: Size {
      breaks.has(position) == breaks_at(enzymes[..at], dna, :top, position)
    }

    cuts = enzyme.cuts(dna)
    breaks += cuts.map(cut => cut.top)
    entries.push(EnzymeCuts { enzyme: enzyme.name, cuts })
  }

  fragments = split(dna, breaks)
  proof split_at_every_break(fragments, breaks, enzymes, dna, :top)
  Digest { enzymes: entries, fragments }
}
