// The proof that rotating a ring changes no lengths. Its sites move with it, so its breaks do, and
// so its fragments are the same ones, listed from another point.

import /src/digestion { Digest, breaks_at, is_boundary, is_cut, is_digest }
import /src/dna { Dna, Strand }
import /src/enzyme { Cut, Enzyme }
import /src/fragments { Fragment, lengths, starts_at, starts_rise, tiles }
import /src/pattern { Pattern }
import ./pieces { has_length, is_piece, looks_alike, span, starts_decide_fragments }

// Says whether `rotated` is the same ring, written from position `shift`.
pub spec fn is_rotation(ring: Dna, rotated: Dna, shift: Int) -> Bool {
  ring.topology is :circular
    and rotated.topology is :circular
    and 0 <= shift <= ring.bases.size
    and rotated.bases == ring.bases[shift..] + ring.bases[..shift]
}

// Says whether `other` spells the same strand, and if it's a ring, perhaps from another start.
pub spec fn is_same_or_rotated(design: Dna, other: Dna, shift: Int) -> Bool {
  other == design or is_rotation(design, other, shift)
}

// Returns where a position of the ring is after the rotation.
spec fn moved(position: Int, shift: Int, size: Int) -> Int {
  if position >= shift { position - shift } else { position - shift + size }
}

pub proof fn digests_agree(
  enzymes: [Enzyme],
  ring: Dna,
  rotated: Dna,
  shift: Int,
  before: Digest,
  after: Digest,
) {
  require is_rotation(ring, rotated, shift)
  require is_digest(before, enzymes, ring), is_digest(after, enzymes, rotated)
  claim is_permutation(lengths(before.fragments), lengths(after.fragments))

  size = ring.bases.size
  breaks_move(enzymes, ring, rotated, shift, :top)
  if is_cut(enzymes, ring) {
    tilings_agree(before.fragments, after.fragments, shift, size)
  } else {
    // An uncut ring is one fragment, which starts at 0 however the ring is written.
    prove every fragment in before.fragments { fragment.start == 0 }
    prove every fragment in after.fragments { fragment.start == 0 }
  }
}

pub proof fn rotation_looks_alike(enzymes: [Enzyme], ring: Dna, rotated: Dna, shift: Int) {
  require is_same_or_rotated(ring, rotated, shift)
  claim looks_alike(enzymes, ring, rotated)
  claim is_cut(enzymes, ring) == is_cut(enzymes, rotated)

  if rotated == ring { return }
  breaks_move(enzymes, ring, rotated, shift, :top)
  prove every strand: Strand {
    every length: Size {
      has_length(enzymes, ring, strand, length) == has_length(enzymes, rotated, strand, length)
    }
  } by {
    length_stays(enzymes, ring, rotated, shift, strand, length)
    length_stays(enzymes, rotated, ring, ring.bases.size - shift, strand, length)
  }
}

proof fn length_stays(
  enzymes: [Enzyme],
  ring: Dna,
  rotated: Dna,
  shift: Int,
  strand: Strand,
  length: Int,
) {
  require is_rotation(ring, rotated, shift)
  claim if has_length(enzymes, ring, strand, length) {
    has_length(enzymes, rotated, strand, length)
  }

  size = ring.bases.size
  breaks_move(enzymes, ring, rotated, shift, strand)

  // An uncut ring's one piece starts at 0 however the ring is written.
  step = if is_cut(enzymes, ring) { shift } else { 0 }
  prove every position in 0..size {
    is_boundary(enzymes, ring, strand, position)
      == is_boundary(enzymes, rotated, strand, moved(position, step, size))
  }

  prove every from in 0..size {
    every to in 0..size {
      if is_piece(enzymes, ring, strand, from, to) {
        is_piece(enzymes, rotated, strand, moved(from, step, size), moved(to, step, size))
          and has_length(enzymes, rotated, strand, span(from, to, size))
      }
    }
  } by {
    prove every other in 0..size {
      if is_boundary(enzymes, rotated, strand, other) {
        is_boundary(enzymes, ring, strand, moved(other, size - step, size))
          and span(moved(from, step, size), other, size) >= span(from, to, size)
      }
    }
  }
}

proof fn breaks_move(enzymes: [Enzyme], ring: Dna, rotated: Dna, shift: Int, strand: Strand) {
  require is_rotation(ring, rotated, shift)
  claim is_cut(enzymes, ring) == is_cut(enzymes, rotated)
  claim every position in 0..ring.bases.size {
    breaks_at(enzymes, ring, strand, position)
      == breaks_at(enzymes, rotated, strand, moved(position, shift, ring.bases.size))
  }

  size = ring.bases.size
  cuts_move(enzymes, ring, rotated, shift)

  // Rotating the rest of the way around shows that no cut appears from nowhere.
  cuts_move(enzymes, rotated, ring, size - shift)
}

// Arguments that are out of range leave the cut as it is, so that the result is always a Cut.
spec fn moved_cut(cut: Cut, shift: Int, size: Size) -> Cut {
  if not (0 <= shift <= size) or cut.top >= size or cut.bottom >= size { return cut }
  Cut { top: moved(cut.top, shift, size), bottom: moved(cut.bottom, shift, size) }
}

proof fn cuts_move(enzymes: [Enzyme], ring: Dna, rotated: Dna, shift: Int) {
  require is_rotation(ring, rotated, shift)
  claim every enzyme in enzymes {
    every cut: Cut {
      if enzyme.makes(ring, cut) {
        cut.top < ring.bases.size
          and cut.bottom < ring.bases.size
          and enzyme.makes(rotated, moved_cut(cut, shift, ring.bases.size))
      }
    }
  } by {
    cut_moves(enzyme, ring, rotated, shift, :top, cut)
    cut_moves(enzyme, ring, rotated, shift, :bottom, cut)
  }
}

proof fn cut_moves(enzyme: Enzyme, ring: Dna, rotated: Dna, shift: Int, strand: Strand, cut: Cut) {
  require is_rotation(ring, rotated, shift)
  claim if enzyme.makes_from(ring, strand, cut) {
    cut.top < ring.bases.size
      and cut.bottom < ring.bases.size
      and enzyme.makes_from(rotated, strand, moved_cut(cut, shift, ring.bases.size))
  }

  size = ring.bases.size
  prove every start in 0..size {
    if enzyme.makes_at(ring, strand, start, cut) {
      enzyme.makes_at(rotated, strand, moved(start, shift, size), moved_cut(cut, shift, size))
    }
  } by {
    site_moves(enzyme.pattern, ring, rotated, shift, strand, start)
    offset_moves(start, enzyme.top_offset, shift, size)
    offset_moves(start, enzyme.bottom_offset, shift, size)
    offset_moves(start, enzyme.pattern.length() - enzyme.top_offset, shift, size)
    offset_moves(start, enzyme.pattern.length() - enzyme.bottom_offset, shift, size)
  }
}

proof fn site_moves(
  pattern: Pattern,
  ring: Dna,
  rotated: Dna,
  shift: Int,
  strand: Strand,
  start: Int,
) {
  require is_rotation(ring, rotated, shift), pattern.has_site(ring, strand, start)
  claim pattern.has_site(rotated, strand, moved(start, shift, ring.bases.size))
}

proof fn offset_moves(start: Int, offset: Int, shift: Int, size: Int) {
  require 0 <= start < size, 0 <= shift <= size
  claim (moved(start, shift, size) + offset).floor_mod(size)
    == moved((start + offset).floor_mod(size), shift, size)
}

proof fn tilings_agree(before: [Fragment], after: [Fragment], shift: Int, size: Int) {
  require 0 <= shift <= size, tiles(before, size), tiles(after, size)
  require every position in 0..size {
    starts_at(before, position) == starts_at(after, moved(position, shift, size))
  }

  claim is_permutation(lengths(before), lengths(after))

  starts_rise(before, size)
  first = before.find_where(fragment => fragment.start >= shift) else before.size
  rotated = (before[first..] + before[..first]).map(fragment => Fragment {
    ..fragment,
    start: moved(fragment.start, shift, size),
  })

  rotated_tiles(before, rotated, first, shift, size)
  prove every position in 0..size {
    starts_at(rotated, position) == starts_at(after, position)
  } by {
    prove starts_at(before, moved(position, size - shift, size)) == starts_at(after, position)
    prove starts_at(before, moved(position, size - shift, size)) == starts_at(rotated, position)
  }

  starts_decide_fragments(rotated, after, size)
  prove lengths(rotated) == lengths(before)[first..] + lengths(before)[..first]
}

// `rotated` has the same fragments, listed from the first one that starts at or after `shift`.
proof fn rotated_tiles(before: [Fragment], rotated: [Fragment], first: Int, shift: Int, size: Int) {
  require 0 <= shift <= size, 0 <= first <= before.size, tiles(before, size)
  require every at in 0..before.size { (before[at].start >= shift) == (at >= first) }
  require rotated.size == before.size
  require every at in 0..rotated.size {
    source = before[moved(at, before.size - first, before.size)]
    rotated[at].length == source.length and rotated[at].start == moved(source.start, shift, size)
  }

  claim tiles(rotated, size)
  claim every position in 0..size {
    starts_at(before, position) == starts_at(rotated, moved(position, shift, size))
  }

  prove every at in 0..before.size {
    rotated[moved(at, first, before.size)].start == moved(before[at].start, shift, size)
  }
}
