// What it means for a real gel to catch a mistake, stated from the enzymes' cuts alone, and the
// proof that the measured margins agree. It must not call the code that it checks.

import /src/dna { Dna, Strand }
import /src/enzyme { Enzyme }
import /src/gel { Gel }
import /src/lane { Lane }
import /src/margin { any_clear, lanes_catch, mistake_margin, stands_clear }
import ./pieces { fragments_are_pieces, has_length, has_piece }

// Says whether two lengths differ by at least this percentage of the longer.
pub spec fn is_spread(a: Int, b: Int, percent: Int) -> Bool {
  opaque
  100 * (a - b).abs() >= percent * max(a, b)
}

// Says whether a length is visible, and is at least the resolution and this percentage away from
// every piece of both strands of a molecule.
pub spec fn is_clear_by(length: Int, enzymes: [Enzyme], dna: Dna, gel: Gel, percent: Int) -> Bool {
  gel.shortest <= length <= gel.longest and every other: Size {
    if has_piece(enzymes, dna, other) {
      (length - other).abs() >= gel.resolution and is_spread(length, other, percent)
    }
  }
}

pub spec fn has_clear_piece(
  enzymes: [Enzyme],
  ours: Dna,
  strand: Strand,
  theirs: Dna,
  gel: Gel,
  percent: Int,
) -> Bool {
  opaque
  any length: Size {
    has_length(enzymes, ours, strand, length) and is_clear_by(length, enzymes, theirs, gel, percent)
  }
}

// Says whether either design has, on each of its strands, a piece that's clear by this percentage.
pub spec fn catches(
  enzymes: [Enzyme],
  intended: Dna,
  mistake: Dna,
  gel: Gel,
  percent: Int,
) -> Bool {
  opaque
  (has_clear_piece(enzymes, intended, :top, mistake, gel, percent)
      and has_clear_piece(enzymes, intended, :bottom, mistake, gel, percent))
    or (has_clear_piece(enzymes, mistake, :top, intended, gel, percent)
      and has_clear_piece(enzymes, mistake, :bottom, intended, gel, percent))
}

// A mistake's margin is the highest percentage, from the gel's own up, at which it's still caught,
// or 0 if there's none. No two lengths differ by more than 100%.
pub spec fn margin_of(enzymes: [Enzyme], intended: Dna, mistake: Dna, gel: Gel) -> Int {
  opaque

  claim result == 0
    or (gel.percentage <= result <= 100 and catches(enzymes, intended, mistake, gel, result))
  claim every percent in gel.percentage..=100 {
    if catches(enzymes, intended, mistake, gel, percent) { percent <= result }
  }

  var highest = 0
  for percent in gel.percentage..101 {
    if catches(enzymes, intended, mistake, gel, percent) { highest = percent }
  }

  highest
}

pub proof fn lanes_have_margin(
  ours: Lane,
  theirs: Lane,
  enzymes: [Enzyme],
  intended: Dna,
  mistake: Dna,
  gel: Gel,
) {
  require ours.shows(enzymes, intended), theirs.shows(enzymes, mistake)
  claim mistake_margin(ours, theirs, gel) == margin_of(enzymes, intended, mistake, gel)

  prove every percent in gel.percentage..=100 {
    lanes_catch(ours, theirs, gel, percent) == catches(enzymes, intended, mistake, gel, percent)
  } by {
    strands_are_clear(ours, theirs, enzymes, intended, mistake, gel, percent)
    strands_are_clear(theirs, ours, enzymes, mistake, intended, gel, percent)
  }
}

proof fn strands_are_clear(
  lane: Lane,
  other: Lane,
  enzymes: [Enzyme],
  ours: Dna,
  theirs: Dna,
  gel: Gel,
  percent: Int,
) {
  require lane.shows(enzymes, ours), other.shows(enzymes, theirs)
  claim any_clear(lane.fragments, other, gel, percent)
    == has_clear_piece(enzymes, ours, :top, theirs, gel, percent)
  claim any_clear(lane.bottom_fragments, other, gel, percent)
    == has_clear_piece(enzymes, ours, :bottom, theirs, gel, percent)

  fragments_are_pieces(lane.fragments, enzymes, ours, :top)
  fragments_are_pieces(lane.bottom_fragments, enzymes, ours, :bottom)
  pieces_stand_clear(other, enzymes, theirs, gel, percent)
}

pub proof fn pieces_stand_clear(lane: Lane, enzymes: [Enzyme], dna: Dna, gel: Gel, percent: Int) {
  require lane.shows(enzymes, dna)
  claim every length: Size {
    stands_clear(length, lane, gel, percent) == is_clear_by(length, enzymes, dna, gel, percent)
  }

  fragments_are_pieces(lane.fragments, enzymes, dna, :top)
  fragments_are_pieces(lane.bottom_fragments, enzymes, dna, :bottom)
  prove every length: Size {
    lane.strand_lengths.has(length) == has_piece(enzymes, dna, length)
  }
}
