// What a gel can show of one lane: its bands, and whether it's blank.

import ./fragments { Fragment, lengths }
import ./lane { Lane }

// The smallest difference in length, in bases, that the lab can see.
pub type Resolution = Int where it >= 1, "the resolution has to be at least 1"

// The length, in bases, of the shortest piece that the lab can see.
pub type VisibleLength = Int where it >= 1, "the shortest visible length has to be at least 1"

// The smallest difference between two lengths that the lab can see, as a percentage of the longer.
pub type Percentage = Int where 1 <= it <= 99, "the percentage has to be from 1 to 99"

// What a gel can show. Two bands have to differ by both the resolution and the percentage, and a
// piece is visible if its length is from `shortest` to `longest` bases, inclusive.
pub data Gel {
  resolution: Resolution,
  percentage: Percentage,
  shortest: VisibleLength,
  longest: Int,
} where longest >= shortest, "the longest visible length can't be less than the shortest"

// Says whether these are just the visible pieces' lengths, once each.
pub spec fn lists_bands(bands: [Size], pieces: [Fragment], gel: Gel) -> Bool {
  bands.all_distinct(length => length) and every length: Size {
    bands.has(length) == (lengths(pieces).has(length) and gel.shortest <= length <= gel.longest)
  }
}

// Returns how many bands a design shows. Overhangs can give one strand more than the other, and
// either could be the top one, so it's the greater of their counts.
pub fn Gel.band_count(self, lane: Lane) -> Size {
  max(@bands(lane.fragments).size, @bands(lane.bottom_fragments).size)
}

// Says whether a design may show no band. Either strand could be the top one, so it's enough that
// one of them has no visible piece.
pub fn Gel.is_blank(self, lane: Lane) -> Bool {
  not (@shows_any(lane.fragments) and @shows_any(lane.bottom_fragments))
}

fn Gel.shows_any(self, pieces: [Fragment]) -> Bool {
  pieces.any(piece => @shortest <= piece.length <= @longest)
}

// Returns the different lengths among a strand's visible pieces, in rising order.
pub fn Gel.bands(self, pieces: [Fragment]) -> List<Size> {
  claim lists_bands(result, pieces, self)

  var visible = pieces.map(piece => piece.length).filter(length => @shortest <= length <= @longest)
  visible.sort()
  visible.dedup()
  visible
}
