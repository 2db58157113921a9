// What it means for a gap to tell two designs apart, stated from the enzymes' cuts alone, and the
// proof that the measured gaps agree. It must not call the code that it checks.

import /src/digestion { are_fragments }
import /src/dna { Dna, Strand }
import /src/enzyme { Enzyme }
import /src/fragments { Fragment, lengths }
import /src/gap { any_telling, differ_by, is_apart }
import /src/lane { Lane }
import ./pieces { fragments_are_pieces, has_length, has_piece }

// Says whether either design has, on each of its strands, a piece of at least `shortest` bases
// that's at least `gap` away from all of the other's.
pub spec fn tells_apart(
  enzymes: [Enzyme],
  first: Dna,
  second: Dna,
  gap: Int,
  shortest: Int,
) -> Bool {
  opaque
  stands_apart(enzymes, first, second, gap, shortest)
    or stands_apart(enzymes, second, first, gap, shortest)
}

pub spec fn stands_apart(
  enzymes: [Enzyme],
  ours: Dna,
  theirs: Dna,
  gap: Int,
  shortest: Int,
) -> Bool {
  has_telling_piece(enzymes, ours, :top, theirs, gap, shortest)
    and has_telling_piece(enzymes, ours, :bottom, theirs, gap, shortest)
}

pub spec fn has_telling_piece(
  enzymes: [Enzyme],
  ours: Dna,
  strand: Strand,
  theirs: Dna,
  gap: Int,
  shortest: Int,
) -> Bool {
  opaque
  any length: Size {
    has_length(enzymes, ours, strand, length)
      and length >= shortest
      and is_apart_by(length, enzymes, theirs, gap)
  }
}

// Says whether a length is at least `gap` away from every piece of both strands of a molecule.
pub spec fn is_apart_by(length: Int, enzymes: [Enzyme], dna: Dna, gap: Int) -> Bool {
  every other: Size {
    if has_piece(enzymes, dna, other) { (length - other).abs() >= gap }
  }
}

pub proof fn lanes_differ(
  ours: Lane,
  theirs: Lane,
  enzymes: [Enzyme],
  first: Dna,
  second: Dna,
  shortest: Int,
) {
  require ours.shows(enzymes, first), theirs.shows(enzymes, second)
  claim every gap: Int {
    differ_by(ours, theirs, gap, shortest) == tells_apart(enzymes, first, second, gap, shortest)
  }

  strand_differs(ours.fragments, :top, theirs, enzymes, first, second, shortest)
  strand_differs(ours.bottom_fragments, :bottom, theirs, enzymes, first, second, shortest)
  strand_differs(theirs.fragments, :top, ours, enzymes, second, first, shortest)
  strand_differs(theirs.bottom_fragments, :bottom, ours, enzymes, second, first, shortest)
}

proof fn strand_differs(
  pieces: [Fragment],
  strand: Strand,
  other: Lane,
  enzymes: [Enzyme],
  ours: Dna,
  theirs: Dna,
  shortest: Int,
) {
  require are_fragments(pieces, enzymes, ours, strand), other.shows(enzymes, theirs)
  claim every gap: Int {
    any_telling(pieces, other, gap, shortest)
      == has_telling_piece(enzymes, ours, strand, theirs, gap, shortest)
  }

  fragments_are_pieces(pieces, enzymes, ours, strand)
  lane_has_pieces(other, enzymes, theirs)
}

pub proof fn lane_has_pieces(lane: Lane, enzymes: [Enzyme], dna: Dna) {
  require lane.shows(enzymes, dna)
  claim every length: Size {
    lengths(lane.fragments).has(length) == has_length(enzymes, dna, :top, length)
  }

  claim every length: Size {
    every gap: Int {
      is_apart(length, lane, gap) == is_apart_by(length, enzymes, dna, gap)
    }
  }

  fragments_are_pieces(lane.fragments, enzymes, dna, :top)
  fragments_are_pieces(lane.bottom_fragments, enzymes, dna, :bottom)
  prove every length: Size {
    lane.strand_lengths.has(length) == has_piece(enzymes, dna, length)
  }
}
