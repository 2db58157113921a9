// Judges how well a real gel, which blurs long fragments more than short ones, tells a mistake from
// the intended design.

import /spec/catching { is_spread }
import ./fragments { Fragment, lengths }
import ./gel { Lane, Resolution, VisibleLength }

// The smallest difference between two lengths that the lab can see, as a percentage of the longer.
pub type Percentage = Int where 1 <= it <= 99, "the percentage has to be from 1 to 99"

// What a gel can show. Two bands have to differ by both the resolution and the percentage, and a
// piece is visible if its length is from `shortest` to `longest` bases, inclusive.
pub data Gel {
  resolution: Resolution,
  percentage: Percentage,
  shortest: VisibleLength,
  longest: Int,
} where longest >= shortest, "the longest visible length can't be less than the shortest"

// Says whether a length is visible, and is at least the resolution and this percentage away from
// everything in a lane.
pub spec fn clears_lane(length: Int, lane: Lane, gel: Gel, percent: Int) -> Bool {
  gel.shortest <= length <= gel.longest and every other in lane.strand_lengths {
    (length - other).abs() >= gel.resolution and is_spread(length, other, percent)
  }
}

pub spec fn any_clear(pieces: [Fragment], lane: Lane, gel: Gel, percent: Int) -> Bool {
  any piece in pieces { clears_lane(piece.length, lane, gel, percent) }
}

// Says whether either lane has, on each of its strands, a piece that clears the other.
pub spec fn lanes_catch(first: Lane, second: Lane, gel: Gel, percent: Int) -> Bool {
  (any_clear(first.fragments, second, gel, percent)
      and any_clear(first.bottom_fragments, second, gel, percent))
    or (any_clear(second.fragments, first, gel, percent)
      and any_clear(second.bottom_fragments, first, gel, percent))
}

// Says whether these are just the visible pieces' lengths, once each.
pub spec fn lists_bands(bands: [Size], pieces: [Fragment], gel: Gel) -> Bool {
  bands.all_distinct(length => length) and every length: Size {
    bands.has(length) == (lengths(pieces).has(length) and gel.shortest <= length <= gel.longest)
  }
}

// Returns a mistake's margin, as a percentage, or 0 if it's missed.
pub fn Gel.margin(self, intended: Lane, mistake: Lane) -> Size {
  claim result == 0 or @percentage <= result <= 100
  claim every percent in @percentage..=100 {
    lanes_catch(intended, mistake, self, percent) == (percent <= result)
  }

  max(@design_margin(intended, mistake), @design_margin(mistake, intended))
}

// Returns the top strand's fragments that stand clear of everything in the other lane.
pub fn Gel.clear_fragments(self, ours: Lane, theirs: Lane) -> List<Fragment> {
  claim every fragment: Fragment {
    result.has(fragment)
      == (ours.fragments.has(fragment) and clears_lane(fragment.length, theirs, self, @percentage))
  }

  ours.fragments.filter(fragment => @piece_margin(fragment.length, theirs) > 0)
}

// Returns how many bands a design shows. Overhangs can give one strand more than the other, and
// either could be the top one, so it's the greater of their counts.
pub fn Gel.band_count(self, lane: Lane) -> Size {
  max(@bands(lane.fragments).size, @bands(lane.bottom_fragments).size)
}

// Says whether a design may show no band. Either strand could be the top one, so it's enough that
// one of them has no visible piece.
pub fn Gel.is_blank(self, lane: Lane) -> Bool {
  not (@shows_any(lane.fragments) and @shows_any(lane.bottom_fragments))
}

fn Gel.shows_any(self, pieces: [Fragment]) -> Bool {
  pieces.any(piece => @shortest <= piece.length <= @longest)
}

// Returns the different lengths among a strand's visible pieces, in rising order.
pub fn Gel.bands(self, pieces: [Fragment]) -> List<Size> {
  claim lists_bands(result, pieces, self)

  var visible = pieces.map(piece => piece.length).filter(length => @shortest <= length <= @longest)
  visible.sort()
  visible.dedup()
  visible
}

// A design has only the margin that both its strands bear out, since either could be the top one.
fn Gel.design_margin(self, ours: Lane, theirs: Lane) -> Size {
  top = @strand_margin(ours.fragments, theirs)

  // This is common for the digests that cut most often, which are the slowest to measure.
  if top == 0 { return 0 }
  min(top, @strand_margin(ours.bottom_fragments, theirs))
}

fn Gel.strand_margin(self, pieces: [Fragment], other: Lane) -> Size {
  claim result == 0 or @percentage <= result <= 100
  claim every percent in @percentage..=100 {
    any_clear(pieces, other, self, percent) == (percent <= result)
  }

  var widest: Size = 0
  for piece in pieces { widest = max(widest, @piece_margin(piece.length, other)) }
  widest
}

// Returns a piece's smallest spread from the other lane's if it stands clear, and otherwise 0.
fn Gel.piece_margin(self, length: Size, other: Lane) -> Size {
  claim result == 0 or @percentage <= result <= 100
  claim every percent in @percentage..=100 {
    clears_lane(length, other, self, percent) == (percent <= result)
  }

  if not (@shortest <= length <= @longest) or other.distance(length) < @resolution { return 0 }

  smallest = smallest_spread(length, other)
  if smallest >= @percentage { smallest } else { 0 }
}

// The neighbor that's nearer in bases may have the wider spread, so both are measured.
fn smallest_spread(length: Size, lane: Lane) -> Size {
  require length > 0
  claim result <= 100
  claim every percent in 0..=100 {
    (every other in lane.strand_lengths { is_spread(length, other, percent) })
      == (percent <= result)
  }

  others = lane.strand_lengths
  above = others.partition_point(other => other < length)
  if above == 0 { return spread(length, others[0]) }

  to_shorter = spread(others[above - 1], length)
  if above == others.size { return to_shorter }
  min(to_shorter, spread(length, others[above]))
}

// Returns two lengths' difference as a percentage of the longer, rounded down.
fn spread(shorter: Size, longer: Size) -> Size {
  require shorter <= longer, longer > 0
  claim result <= 100
  claim every percent in 0..=100 {
    is_spread(shorter, longer, percent) == (percent <= result)
      and is_spread(longer, shorter, percent) == (percent <= result)
  }

  (longer - shorter) * 100 / longer
}
