// An enzyme, and the cuts that it makes.

import ./dna { Dna, Strand }
import ./pattern { Pattern }

// Where an enzyme cuts through both strands. Each is the number of base pairs before the break,
// counted along the top strand, so they differ by the length of the overhang.
pub data Cut { top: Size, bottom: Size }

Cut is Ordered

pub spec fn Cut.on(self, strand: Strand) -> Int {
  if strand is :top { @top } else { @bottom }
}

// Says whether the cuts rise along the top strand, and then the bottom one, so that none repeats.
pub spec fn is_in_order(cuts: [Cut]) -> Bool {
  every at in 1..cuts.size {
    (cuts[at - 1].top, cuts[at - 1].bottom) < (cuts[at].top, cuts[at].bottom)
  }
}

// Both offsets count base pairs from the pattern's first letter, in the pattern's own direction.
// `top_offset` is for the strand that has the pattern, and `bottom_offset` for the other.
pub data Enzyme { name: Text, pattern: Pattern, top_offset: i32, bottom_offset: i32 }

// Returns the cuts in order of position. A palindrome's site is on both strands, and a cut that it
// makes from both is listed once.
pub fn Enzyme.cuts(self, dna: Dna) -> List<Cut> {
  claim every cut in result { @makes(dna, cut) }
  claim every cut: Cut {
    if @makes(dna, cut) { result.has(cut) }
  }

  claim is_in_order(result)

  var cuts = @cuts_from(dna, :top) + @cuts_from(dna, :bottom)
  cuts.sort()
  cuts.dedup()
  cuts
}

// Says whether there's a site, on either strand, from which the enzyme makes this cut.
pub spec fn Enzyme.makes(self, dna: Dna, cut: Cut) -> Bool {
  @makes_from(dna, :top, cut) or @makes_from(dna, :bottom, cut)
}

pub spec fn Enzyme.makes_from(self, dna: Dna, strand: Strand, cut: Cut) -> Bool {
  any start in 0..dna.bases.size { @makes_at(dna, strand, start, cut) }
}

pub spec fn Enzyme.makes_at(self, dna: Dna, strand: Strand, start: Int, cut: Cut) -> Bool {
  @pattern.has_site(dna, strand, start) and @cut_for_site(dna, strand, start) == cut
}

fn Enzyme.cuts_from(self, dna: Dna, strand: Strand) -> List<Cut> {
  claim every cut in result { @makes_from(dna, strand, cut) }
  claim every cut: Cut {
    if @makes_from(dna, strand, cut) { result.has(cut) }
  }

  @pattern.sites(dna, strand).filter_map(start => @cut_for_site(dna, strand, start))
}

// On the bottom strand the enzyme sits the other way around, so its offsets count back from the
// site's far end, and each applies to the other strand.
pub fn Enzyme.cut_for_site(self, dna: Dna, strand: Strand, start: Size) -> Cut? {
  end = start + @pattern.length()
  match strand {
    :top => place_cut(dna, start + Int(@top_offset), start + Int(@bottom_offset))
    :bottom => place_cut(dna, end - Int(@bottom_offset), end - Int(@top_offset))
  }
}

// A straight molecule only comes apart if both strands are broken between two of their bases.
fn place_cut(dna: Dna, top: Int, bottom: Int) -> Cut? {
  size = dna.bases.size
  match dna.topology {
    :circular => Cut { top: top.floor_mod(size), bottom: bottom.floor_mod(size) }
    :linear => if 0 < top < size and 0 < bottom < size { Cut { top, bottom } } else { none }
  }
}
