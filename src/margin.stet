// Judges how well a real gel, which blurs long fragments more than short ones, tells a mistake from
// the intended design.

import /spec/catching { is_spread }
import ./fragments { Fragment }
import ./gel { Gel }
import ./lane { Lane }

// Says whether a length is visible, and is at least the resolution and this percentage away from
// everything in a lane.
pub spec fn stands_clear(length: Int, lane: Lane, gel: Gel, percent: Int) -> Bool {
  gel.shortest <= length <= gel.longest and every other in lane.strand_lengths {
    (length - other).abs() >= gel.resolution and is_spread(length, other, percent)
  }
}

pub spec fn any_clear(pieces: [Fragment], lane: Lane, gel: Gel, percent: Int) -> Bool {
  any piece in pieces { stands_clear(piece.length, lane, gel, percent) }
}

// Says whether either lane has, on each of its strands, a piece that stands clear of the other.
pub spec fn lanes_catch(first: Lane, second: Lane, gel: Gel, percent: Int) -> Bool {
  (any_clear(first.fragments, second, gel, percent)
      and any_clear(first.bottom_fragments, second, gel, percent))
    or (any_clear(second.fragments, first, gel, percent)
      and any_clear(second.bottom_fragments, first, gel, percent))
}

// Returns a mistake's margin, as a percentage, or 0 if it's missed.
pub fn mistake_margin(intended: Lane, mistake: Lane, gel: Gel) -> Size {
  claim result == 0 or gel.percentage <= result <= 100
  claim every percent in gel.percentage..=100 {
    lanes_catch(intended, mistake, gel, percent) == (percent <= result)
  }

  max(design_margin(intended, mistake, gel), design_margin(mistake, intended, gel))
}

// Returns the top strand's fragments that stand clear of everything in the other lane.
pub fn clear_fragments(ours: Lane, theirs: Lane, gel: Gel) -> List<Fragment> {
  claim every fragment: Fragment {
    result.has(fragment)
      == (ours.fragments.has(fragment)
        and stands_clear(fragment.length, theirs, gel, gel.percentage))
  }

  ours.fragments.filter(fragment => piece_margin(fragment.length, theirs, gel) > 0)
}

// A design has only the margin that both its strands bear out, since either could be the top one.
fn design_margin(ours: Lane, theirs: Lane, gel: Gel) -> Size {
  top = strand_margin(ours.fragments, theirs, gel)

  // This is common for the digests that cut most often, which are the slowest to measure.
  if top == 0 { return 0 }
  min(top, strand_margin(ours.bottom_fragments, theirs, gel))
}

fn strand_margin(pieces: [Fragment], other: Lane, gel: Gel) -> Size {
  claim result == 0 or gel.percentage <= result <= 100
  claim every percent in gel.percentage..=100 {
    any_clear(pieces, other, gel, percent) == (percent <= result)
  }

  var widest: Size = 0
  for piece in pieces { widest = max(widest, piece_margin(piece.length, other, gel)) }
  widest
}

// Returns a piece's smallest spread from the other lane's if it stands clear, and otherwise 0.
fn piece_margin(length: Size, other: Lane, gel: Gel) -> Size {
  claim result == 0 or gel.percentage <= result <= 100
  claim every percent in gel.percentage..=100 {
    stands_clear(length, other, gel, percent) == (percent <= result)
  }

  if not (gel.shortest <= length <= gel.longest) or other.distance(length) < gel.resolution {
    return 0
  }

  smallest = smallest_spread(length, other)
  if smallest >= gel.percentage { smallest } else { 0 }
}

// The neighbor that's nearer in bases may have the wider spread, so both are measured.
fn smallest_spread(length: Size, lane: Lane) -> Size {
  require length > 0
  claim result <= 100
  claim every percent in 0..=100 {
    (every other in lane.strand_lengths { is_spread(length, other, percent) })
      == (percent <= result)
  }

  others = lane.strand_lengths
  above = others.partition_point(other => other < length)
  if above == 0 { return spread(length, others[0]) }

  to_shorter = spread(others[above - 1], length)
  if above == others.size { return to_shorter }
  min(to_shorter, spread(length, others[above]))
}

// Returns two lengths' difference as a percentage of the longer, rounded down.
fn spread(shorter: Size, longer: Size) -> Size {
  require shorter <= longer, longer > 0
  claim result <= 100
  claim every percent in 0..=100 {
    is_spread(shorter, longer, percent) == (percent <= result)
      and is_spread(longer, shorter, percent) == (percent <= result)
  }

  (longer - shorter) * 100 / longer
}
