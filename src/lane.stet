// The lengths that a cut molecule brings to a gel, whether or not they can be seen.

import ./digestion { are_fragments, leaves_ring_uncut }
import ./dna { Dna }
import ./enzyme { Cut, Enzyme }
import ./fragments { Fragment, is_split, lengths, split }

// A cut molecule, as it's loaded on a gel. An overhang makes a fragment's two strands differ in
// length, and which is the top one depends only on how the file was written. So `strand_lengths`
// has both, or a molecule could be told apart from itself.
pub type Lane {
  pub readonly fragments: List<Fragment>,
  pub readonly bottom_fragments: List<Fragment>,
  pub readonly strand_lengths: List<Size>,
  pub readonly is_uncut_ring: Bool,
}
  claim @strand_lengths.size > 0 and @strand_lengths.is_sorted()
  claim every fragment in @fragments { @strand_lengths.has(fragment.length) }
  claim every fragment in @bottom_fragments { @strand_lengths.has(fragment.length) }
  claim every length in @strand_lengths {
    lengths(@fragments).has(length) or lengths(@bottom_fragments).has(length)
  }

pub fn Lane.new(dna: Dna, cuts: [Cut]) -> Lane {
  proved require every cut in cuts { cut.top < dna.bases.size and cut.bottom < dna.bases.size }
  claim result.is_cut_at(dna, cuts)

  top = split(dna, cuts.map(cut => cut.top))
  bottom = split(dna, cuts.map(cut => cut.bottom))
  var strand_lengths = top.map(piece => piece.length) + bottom.map(piece => piece.length)
  strand_lengths.sort()
  Lane {
    fragments: top,
    bottom_fragments: bottom,
    strand_lengths,
    is_uncut_ring: dna.topology is :circular and cuts.is_empty(),
  }
}

pub spec fn Lane.is_cut_at(self, dna: Dna, cuts: [Cut]) -> Bool {
  is_split(@fragments, dna, cuts.map(cut => cut.top))
    and is_split(@bottom_fragments, dna, cuts.map(cut => cut.bottom))
    and @is_uncut_ring == (dna.topology is :circular and cuts.size == 0)
}

// Says whether this is what the enzymes leave of a molecule, on both strands.
pub spec fn Lane.shows(self, enzymes: [Enzyme], dna: Dna) -> Bool {
  are_fragments(@fragments, enzymes, dna, :top)
    and are_fragments(@bottom_fragments, enzymes, dna, :bottom)
    and @is_uncut_ring == leaves_ring_uncut(enzymes, dna)
}

// Returns how far a length is from the nearest one in this lane.
pub fn Lane.distance(self, length: Size) -> Size {
  claim every other in @strand_lengths { result <= (length - other).abs() }
  claim any other in @strand_lengths { result == (length - other).abs() }

  above = @strand_lengths.partition_point(other => other < length)
  if above == 0 { return @strand_lengths[0] - length }

  to_shorter = length - @strand_lengths[above - 1]
  if above == @strand_lengths.size { return to_shorter }
  min(to_shorter, @strand_lengths[above] - length)
}
