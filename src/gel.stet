// Decides which fragments tell two molecules apart, when only their lengths can be seen.

import ./digestion { are_fragments, leaves_ring_uncut }
import ./dna { Dna }
import ./enzyme { Cut, Enzyme }
import ./fragments { Fragment, is_split, lengths, split }

// The smallest difference in length, in bases, that the lab can see.
pub type Resolution = Int where it >= 1, "the resolution has to be at least 1"

// The length, in bases, of the shortest piece that the lab can see.
pub type VisibleLength = Int where it >= 1, "the shortest visible length has to be at least 1"

// A cut molecule, as it's loaded on a gel. An overhang makes a fragment's two strands differ in
// length, and which is the top one depends only on how the file was written. So `strand_lengths`
// has both, or a molecule could be told apart from itself.
pub type Lane {
  pub readonly fragments: List<Fragment>,
  pub readonly bottom_fragments: List<Fragment>,
  pub readonly strand_lengths: List<Size>,
  pub readonly is_uncut_ring: Bool,
}
  claim @strand_lengths.size > 0 and @strand_lengths.is_sorted()
  claim every fragment in @fragments { @strand_lengths.has(fragment.length) }
  claim every fragment in @bottom_fragments { @strand_lengths.has(fragment.length) }
  claim every length in @strand_lengths {
    lengths(@fragments).has(length) or lengths(@bottom_fragments).has(length)
  }

pub fn Lane.new(dna: Dna, cuts: [Cut]) -> Lane {
  proved require every cut in cuts { cut.top < dna.bases.size and cut.bottom < dna.bases.size }
  claim result.is_cut_at(dna, cuts)

  top = split(dna, cuts.map(cut => cut.top))
  bottom = split(dna, cuts.map(cut => cut.bottom))
  var strand_lengths = top.map(piece => piece.length) + bottom.map(piece => piece.length)
  strand_lengths.sort()
  Lane {
    fragments: top,
    bottom_fragments: bottom,
    strand_lengths,
    is_uncut_ring: dna.topology is :circular and cuts.is_empty(),
  }
}

pub spec fn Lane.is_cut_at(self, dna: Dna, cuts: [Cut]) -> Bool {
  is_split(@fragments, dna, cuts.map(cut => cut.top))
    and is_split(@bottom_fragments, dna, cuts.map(cut => cut.bottom))
    and @is_uncut_ring == (dna.topology is :circular and cuts.size == 0)
}

// Says whether this is what the enzymes leave of a molecule, on both strands.
pub spec fn Lane.shows(self, enzymes: [Enzyme], dna: Dna) -> Bool {
  are_fragments(@fragments, enzymes, dna, :top)
    and are_fragments(@bottom_fragments, enzymes, dna, :bottom)
    and @is_uncut_ring == leaves_ring_uncut(enzymes, dna)
}

// Returns how far a length is from the nearest one in this lane.
pub fn Lane.distance(self, length: Size) -> Size {
  claim every other in @strand_lengths { result <= (length - other).abs() }
  claim any other in @strand_lengths { result == (length - other).abs() }

  above = @strand_lengths.partition_point(other => other < length)
  if above == 0 { return @strand_lengths[0] - length }

  to_shorter = length - @strand_lengths[above - 1]
  if above == @strand_lengths.size { return to_shorter }
  min(to_shorter, @strand_lengths[above] - length)
}

// Says whether a length is at least `gap` away from everything in a lane.
pub spec fn stands_clear(length: Int, lane: Lane, gap: Int) -> Bool {
  every other in lane.strand_lengths { (length - other).abs() >= gap }
}

// Says whether a length can be seen, and is at least `gap` away from everything in a lane, even
// from what's too short to see.
pub spec fn is_telling(length: Int, lane: Lane, gap: Int, shortest: Int) -> Bool {
  length >= shortest and stands_clear(length, lane, gap)
}

pub spec fn any_telling(pieces: [Fragment], lane: Lane, gap: Int, shortest: Int) -> Bool {
  any piece in pieces { is_telling(piece.length, lane, gap, shortest) }
}

// Says whether either lane has, on each of its strands, a visible piece that's at least `gap` away
// from everything in the other.
pub spec fn differ_by(first: Lane, second: Lane, gap: Int, shortest: Int) -> Bool {
  (any_telling(first.fragments, second, gap, shortest)
      and any_telling(first.bottom_fragments, second, gap, shortest))
    or (any_telling(second.fragments, first, gap, shortest)
      and any_telling(second.bottom_fragments, first, gap, shortest))
}

// Returns the visible fragments that can be told from everything in the other lane. How many
// fragments share a length is ignored, since they'd form one band.
pub fn Lane.distinguishable_from(
  self,
  other: Lane,
  resolution: Resolution,
  shortest: VisibleLength,
) -> List<Fragment> {
  claim every fragment in result {
    @fragments.has(fragment) and is_telling(fragment.length, other, resolution, shortest)
  }

  claim every fragment in @fragments {
    if is_telling(fragment.length, other, resolution, shortest) { result.has(fragment) }
  }

  @fragments.filter(fragment => piece_gap(fragment, other, shortest) >= resolution)
}

// Returns the coarsest resolution at which the lanes can be told apart, or 0 if there's none.
pub fn widest_gap(first: Lane, second: Lane, shortest: VisibleLength) -> Size {
  claim every resolution: Resolution {
    differ_by(first, second, resolution, shortest) == (resolution <= result)
  }

  max(first.gap_from(second, shortest), second.gap_from(first, shortest))
}

// A design has only the gap that both its strands bear out, since either could be the top one.
fn Lane.gap_from(self, other: Lane, shortest: VisibleLength) -> Size {
  top = strand_gap(@fragments, other, shortest)

  // This is common for the pairs that cut most often, which are the slowest to measure.
  if top == 0 { return 0 }
  min(top, strand_gap(@bottom_fragments, other, shortest))
}

fn strand_gap(pieces: [Fragment], other: Lane, shortest: VisibleLength) -> Size {
  claim every piece in pieces { not is_telling(piece.length, other, result + 1, shortest) }
  claim result == 0 or any_telling(pieces, other, result, shortest)

  var farthest: Size = 0
  for piece in pieces { farthest = max(farthest, piece_gap(piece, other, shortest)) }
  farthest
}

// A piece that's too short to see tells nothing, however far it is from the other lane's.
fn piece_gap(piece: Fragment, other: Lane, shortest: VisibleLength) -> Size {
  if piece.length < shortest { 0 } else { other.distance(piece.length) }
}
