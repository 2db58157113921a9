// The pieces that enzymes leave of a molecule, stated from their cuts alone, and the proof that a
// lane has just those. It must not call the code that it checks.

import /src/digestion { are_fragments, breaks_at, is_boundary, leaves_ring_uncut }
import /src/dna { Dna, Strand }
import /src/enzyme { Cut, Enzyme }
import /src/fragments { Fragment, lengths, starts_at, starts_rise, tiles }
import /src/lane { Lane }

// Says whether either strand has a piece of this length, visible or not.
pub spec fn has_piece(enzymes: [Enzyme], dna: Dna, length: Int) -> Bool {
  has_length(enzymes, dna, :top, length) or has_length(enzymes, dna, :bottom, length)
}

pub spec fn has_length(enzymes: [Enzyme], dna: Dna, strand: Strand, length: Int) -> Bool {
  size = dna.bases.size
  any from in 0..size {
    any to in 0..size {
      is_piece(enzymes, dna, strand, from, to) and span(from, to, size) == length
    }
  }
}

// Says whether these are two boundaries with no other between them. A straight molecule's far end
// counts as position 0.
pub spec fn is_piece(enzymes: [Enzyme], dna: Dna, strand: Strand, from: Int, to: Int) -> Bool {
  size = dna.bases.size
  is_boundary(enzymes, dna, strand, from)
    and is_boundary(enzymes, dna, strand, to)
    and every other in 0..size {
      if is_boundary(enzymes, dna, strand, other) {
        span(from, other, size) >= span(from, to, size)
      }
    }
}

// Returns how far it is forward from one position to another, or all the way around to itself.
pub spec fn span(from: Int, to: Int, size: Int) -> Int {
  if to > from { to - from } else { to - from + size }
}

// Says whether the enzymes leave the same lengths of two molecules, strand for strand, though the
// top strand of one may be the bottom strand of the other.
pub spec fn looks_alike(enzymes: [Enzyme], one: Dna, other: Dna) -> Bool {
  leaves_ring_uncut(enzymes, one) == leaves_ring_uncut(enzymes, other)
    and (matches(enzymes, one, other, :top, :bottom) or matches(enzymes, one, other, :bottom, :top))
}

// Says whether the top and bottom strands of `one` have the lengths of these strands of `other`.
pub spec fn matches(enzymes: [Enzyme], one: Dna, other: Dna, top: Strand, bottom: Strand) -> Bool {
  every length: Size {
    has_length(enzymes, one, :top, length) == has_length(enzymes, other, top, length)
      and has_length(enzymes, one, :bottom, length) == has_length(enzymes, other, bottom, length)
  }
}

pub proof fn lane_shows_pair(lane: Lane, cuts: [Cut], a: Enzyme, b: Enzyme, dna: Dna) {
  require lane.is_cut_at(dna, cuts)
  require every cut: Cut { cuts.has(cut) == (a.makes(dna, cut) or b.makes(dna, cut)) }
  claim lane.shows([a, b], dna)

  tops = cuts.map(cut => cut.top)
  bottoms = cuts.map(cut => cut.bottom)
  prove every position: Size { tops.has(position) == breaks_at([a, b], dna, :top, position) }
  prove every position: Size {
    bottoms.has(position) == breaks_at([a, b], dna, :bottom, position)
  }
}

pub proof fn fragments_are_pieces(
  fragments: [Fragment],
  enzymes: [Enzyme],
  dna: Dna,
  strand: Strand,
) {
  require are_fragments(fragments, enzymes, dna, strand)
  claim every length: Size {
    lengths(fragments).has(length) == has_length(enzymes, dna, strand, length)
  }

  size = dna.bases.size
  prove every at in 0..fragments.size {
    is_piece(enzymes, dna, strand, fragments[at].start, next_start(fragments, at))
      and has_length(enzymes, dna, strand, fragments[at].length)
  } by {
    reaches_next_start(fragments, at, size)
  }

  prove every from in 0..size {
    every to in 0..size {
      if is_piece(enzymes, dna, strand, from, to) { lengths(fragments).has(span(from, to, size)) }
    }
  } by {
    prove starts_at(fragments, from)
    if fragments.find_where(fragment => fragment.start == from) is some(at) {
      reaches_next_start(fragments, at, size)
      prove fragments[at].length == span(from, to, size)
    }
  }
}

spec fn next_start(fragments: [Fragment], at: Int) -> Int {
  fragments[if at + 1 < fragments.size { at + 1 } else { 0 }].start
}

proof fn reaches_next_start(fragments: [Fragment], at: Int, size: Int) {
  require tiles(fragments, size), 0 <= at < fragments.size
  claim starts_at(fragments, next_start(fragments, at)) and next_start(fragments, at) < size
  claim fragments[at].length == span(fragments[at].start, next_start(fragments, at), size)
  claim every other in 0..size {
    if starts_at(fragments, other) {
      span(fragments[at].start, other, size) >= fragments[at].length
    }
  }

  starts_rise(fragments, size)
}

pub proof fn starts_decide_fragments(a: [Fragment], b: [Fragment], size: Int) {
  require tiles(a, size), tiles(b, size)
  require every position in 0..size { starts_at(a, position) == starts_at(b, position) }
  claim a == b

  starts_rise(a, size)
  starts_rise(b, size)
  prove every fragment in a { starts_at(b, fragment.start) } by {
    prove starts_at(a, fragment.start)
  }

  // The same goes the other way around.
  prove every fragment in b { starts_at(a, fragment.start) } by {
    prove starts_at(b, fragment.start)
  }

  same_members_sorted(
    a.map(fragment => fragment.start),
    b.map(fragment => fragment.start),
    (x, y) => x < y,
  )

  // Both have the same starts in rising order, and each length reaches to the next start.
  prove a.size == b.size and every at in 0..a.size { a[at].start == b[at].start }
}
