// Measures a pick's gap: how many bases apart two designs' lengths are.

import ./fragments { Fragment }
import ./gel { Resolution, VisibleLength }
import ./lane { Lane }

// Says whether a length is at least `gap` away from everything in a lane.
pub spec fn is_apart(length: Int, lane: Lane, gap: Int) -> Bool {
  every other in lane.strand_lengths { (length - other).abs() >= gap }
}

// Says whether a length can be seen, and is at least `gap` away from everything in a lane, even
// from what's too short to see.
pub spec fn is_telling(length: Int, lane: Lane, gap: Int, shortest: Int) -> Bool {
  length >= shortest and is_apart(length, lane, gap)
}

pub spec fn any_telling(pieces: [Fragment], lane: Lane, gap: Int, shortest: Int) -> Bool {
  any piece in pieces { is_telling(piece.length, lane, gap, shortest) }
}

// Says whether either lane has, on each of its strands, a visible piece that's at least `gap` away
// from everything in the other.
pub spec fn differ_by(first: Lane, second: Lane, gap: Int, shortest: Int) -> Bool {
  (any_telling(first.fragments, second, gap, shortest)
      and any_telling(first.bottom_fragments, second, gap, shortest))
    or (any_telling(second.fragments, first, gap, shortest)
      and any_telling(second.bottom_fragments, first, gap, shortest))
}

// Returns the visible fragments that can be told from everything in the other lane. How many
// fragments share a length is ignored, since they'd form one band.
pub fn telling_fragments(
  ours: Lane,
  other: Lane,
  resolution: Resolution,
  shortest: VisibleLength,
) -> List<Fragment> {
  claim every fragment in result {
    ours.fragments.has(fragment) and is_telling(fragment.length, other, resolution, shortest)
  }

  claim every fragment in ours.fragments {
    if is_telling(fragment.length, other, resolution, shortest) { result.has(fragment) }
  }

  ours.fragments.filter(fragment => piece_gap(fragment, other, shortest) >= resolution)
}

// Returns the coarsest resolution at which the lanes can be told apart, or 0 if there's none.
pub fn widest_gap(first: Lane, second: Lane, shortest: VisibleLength) -> Size {
  claim every resolution: Resolution {
    differ_by(first, second, resolution, shortest) == (resolution <= result)
  }

  max(design_gap(first, second, shortest), design_gap(second, first, shortest))
}

// A design has only the gap that both its strands bear out, since either could be the top one.
fn design_gap(ours: Lane, other: Lane, shortest: VisibleLength) -> Size {
  top = strand_gap(ours.fragments, other, shortest)

  // This is common for the pairs that cut most often, which are the slowest to measure.
  if top == 0 { return 0 }
  min(top, strand_gap(ours.bottom_fragments, other, shortest))
}

fn strand_gap(pieces: [Fragment], other: Lane, shortest: VisibleLength) -> Size {
  claim every piece in pieces { not is_telling(piece.length, other, result + 1, shortest) }
  claim result == 0 or any_telling(pieces, other, result, shortest)

  var farthest: Size = 0
  for piece in pieces { farthest = max(farthest, piece_gap(piece, other, shortest)) }
  farthest
}

// A piece that's too short to see tells nothing, however far it is from the other lane's.
fn piece_gap(piece: Fragment, other: Lane, shortest: VisibleLength) -> Size {
  if piece.length < shortest { 0 } else { other.distance(piece.length) }
}
