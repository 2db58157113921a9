// Searches every pair of enzymes for the one that best tells two designs apart.

import ./bands { is_clear, lane_has_bands, lanes_differ, tells_apart }
import ./digestion { are_fragments, breaks_at, leaves_ring_uncut, split_at_every_break }
import ./dna { Dna }
import ./enzyme { Cut, Enzyme }
import ./fragments { Fragment }
import ./gel { Lane, Resolution, differ_by, widest_gap }

// What the chosen pair does to one design.
pub data Prediction {
  // The pieces of the top strand, in order of position.
  fragments: List<Fragment>,
  // Those that are at least the resolution away from every fragment of the other design.
  distinguishable: List<Fragment>,
}

// A pair of enzymes that tells two designs apart.
pub data Choice {
  // The two names, in the catalog's order.
  enzymes: (Text, Text),
  // The most that any fragment differs from the nearest one of the other design, in bases.
  gap: Size,
  // True if neither enzyme cuts one of the rings, which then won't run as its length suggests.
  leaves_ring_uncut: Bool,
  first: Prediction,
  second: Prediction,
}

// A pair needs a catalog of at least two enzymes.
pub data TooFewEnzymes {}

TooFewEnzymes is Shown {
  fn text(self) -> Text { "the catalog has fewer than two enzymes" }
}

// Says whether a choice has a distinguishable fragment, and none that's too close to be one.
pub spec fn keeps_resolution(choice: Choice, resolution: Int) -> Bool {
  choice.first.distinguishable.size + choice.second.distinguishable.size > 0
    and stands_out(choice.first, choice.second, resolution)
    and stands_out(choice.second, choice.first, resolution)
}

pub spec fn stands_out(ours: Prediction, theirs: Prediction, resolution: Int) -> Bool {
  every fragment in ours.distinguishable {
    ours.fragments.has(fragment)
      and every other in theirs.fragments { (fragment.length - other.length).abs() >= resolution }
  }
}

// Of two pairs that both tell the designs apart, the one with the greater merit is better.
data Merit { cuts_every_ring: Bool, gap: Size }

Merit is Ordered

fn Merit.of(first: Lane, second: Lane) -> Merit {
  claim every resolution: Resolution {
    differ_by(first, second, resolution) == (resolution <= result.gap)
  }

  Merit {
    cuts_every_ring: not (first.is_uncut_ring or second.is_uncut_ring),
    gap: widest_gap(first, second),
  }
}

pub fn choose(enzymes: [Enzyme], first: Dna, second: Dna, resolution: Resolution) -> Choice? {
  claim if result is some(choice) { keeps_resolution(choice, resolution) }
  claim if result is some(choice) {
    any i in 0..enzymes.size {
      any j in i + 1..enzymes.size { describes(choice, enzymes[i], enzymes[j], first, second) }
    }
  }

  // No pair that would do is overlooked, or is better than the choice.
  claim every i in 0..enzymes.size {
    every j in i + 1..enzymes.size {
      merit = merit_of(enzymes[i], enzymes[j], first, second)
      if merit.gap >= resolution {
        result is some(choice)
          and merit <= Merit { cuts_every_ring: not choice.leaves_ring_uncut, gap: choice.gap }
      }
    }
  }

  (i, j) = try search(enzymes, first, second, resolution)
  describe(enzymes[i], enzymes[j], first, second, resolution)
}

spec fn describes(choice: Choice, a: Enzyme, b: Enzyme, first: Dna, second: Dna) -> Bool {
  choice.enzymes == (a.name, b.name)
    and are_fragments(choice.first.fragments, [a, b], first, :top)
    and are_fragments(choice.second.fragments, [a, b], second, :top)
}

fn describe(a: Enzyme, b: Enzyme, first: Dna, second: Dna, resolution: Resolution) -> Choice {
  claim describes(result, a, b, first, second)
  claim merit_of(a, b, first, second)
    == Merit { cuts_every_ring: not result.leaves_ring_uncut, gap: result.gap }
  claim if result.gap >= resolution { keeps_resolution(result, resolution) }

  ours = pair_lane(a, b, first)
  theirs = pair_lane(a, b, second)
  merit = Merit.of(ours, theirs)
  prove if merit.gap >= resolution { differ_by(ours, theirs, resolution) }
  Choice {
    enzymes: (a.name, b.name),
    gap: merit.gap,
    leaves_ring_uncut: not merit.cuts_every_ring,
    first: Prediction {
      fragments: ours.fragments,
      distinguishable: ours.distinguishable_from(theirs, resolution),
    },
    second: Prediction {
      fragments: theirs.fragments,
      distinguishable: theirs.distinguishable_from(ours, resolution),
    },
  }
}

fn pair_lane(a: Enzyme, b: Enzyme, dna: Dna) -> Lane {
  claim result.shows([a, b], dna)

  cuts = a.cuts(dna) + b.cuts(dna)
  spec tops = cuts.map(cut => cut.top)
  spec bottoms = cuts.map(cut => cut.bottom)
  prove every cut: Cut { cuts.has(cut) == (a.makes(dna, cut) or b.makes(dna, cut)) }
  prove every position: Size { tops.has(position) == breaks_at([a, b], dna, :top, position) }
  prove every position: Size {
    bottoms.has(position) == breaks_at([a, b], dna, :bottom, position)
  }

  lane = Lane.new(dna, cuts)
  proof split_at_every_break(lane.fragments, tops, [a, b], dna, :top)
  proof split_at_every_break(lane.bottom_fragments, bottoms, [a, b], dna, :bottom)
  lane
}

// This is what `search` works out for each pair, without reading the designs again.
fn merit_of(a: Enzyme, b: Enzyme, first: Dna, second: Dna) -> Merit {
  claim every gap: Resolution {
    tells_apart([a, b], first, second, gap) == (gap <= result.gap)
  }

  claim result.cuts_every_ring
    == not (leaves_ring_uncut([a, b], first) or leaves_ring_uncut([a, b], second))

  ours = pair_lane(a, b, first)
  theirs = pair_lane(a, b, second)
  proof lanes_differ(ours, theirs, [a, b], first, second)
  Merit.of(ours, theirs)
}

// Returns the indexes of the best pair.
fn search(enzymes: [Enzyme], first: Dna, second: Dna, resolution: Resolution) -> (Size, Size)? {
  claim if result is some((a, b)) {
    a < b < enzymes.size and merit_of(enzymes[a], enzymes[b], first, second).gap >= resolution
  }

  claim every i in 0..enzymes.size {
    every j in i + 1..enzymes.size {
      merit = merit_of(enzymes[i], enzymes[j], first, second)
      if merit.gap >= resolution {
        result is some((a, b)) and merit <= merit_of(enzymes[a], enzymes[b], first, second)
      }
    }
  }

  first_cuts = enzymes.map(enzyme => enzyme.cuts(first))
  second_cuts = enzymes.map(enzyme => enzyme.cuts(second))
  var best: (Size, Size)? = none, best_merit = Merit { cuts_every_ring: false, gap: 0 }
  for i in 0..enzymes.size {
    invariant holds_best(best, best_merit, enzymes, first, second, resolution)
    invariant every a in 0..i {
      every b in a + 1..enzymes.size {
        is_no_better(merit_of(enzymes[a], enzymes[b], first, second), best_merit, resolution)
      }
    }

    for j in i + 1..enzymes.size {
      invariant holds_best(best, best_merit, enzymes, first, second, resolution)
      invariant every a in 0..i {
        every b in a + 1..enzymes.size {
          is_no_better(merit_of(enzymes[a], enzymes[b], first, second), best_merit, resolution)
        }
      }

      invariant every b in i + 1..j {
        is_no_better(merit_of(enzymes[i], enzymes[b], first, second), best_merit, resolution)
      }

      merit = Merit.of(
        Lane.new(first, first_cuts[i] + first_cuts[j]),
        Lane.new(second, second_cuts[i] + second_cuts[j]),
      )
      prove merit == merit_of(enzymes[i], enzymes[j], first, second)
      if merit.gap >= resolution and merit > best_merit { (best, best_merit) = ((i, j), merit) }
    }
  }

  best
}

spec fn is_no_better(merit: Merit, best: Merit, resolution: Int) -> Bool {
  merit.gap < resolution or merit <= best
}

spec fn holds_best(
  best: (Size, Size)?,
  merit: Merit,
  enzymes: [Enzyme],
  first: Dna,
  second: Dna,
  resolution: Int,
) -> Bool {
  if best is some((a, b)) {
    a < b < enzymes.size
      and merit == merit_of(enzymes[a], enzymes[b], first, second)
      and merit.gap >= resolution
  } else {
    merit.gap == 0 and not merit.cuts_every_ring
  }
}
