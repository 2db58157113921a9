// Searches every pair of enzymes for the one that best tells two designs apart.

import /spec/gaps { lane_has_pieces, lanes_differ }
import /spec/pieces { lane_shows_pair }
import /spec/ranking { Question, Rank, predicts, scores }
import ./dna { Dna }
import ./enzyme { Enzyme }
import ./fragments { Fragment }
import ./gap { differ_by, telling_fragments, widest_gap }
import ./gel { Resolution, VisibleLength }
import ./lane { Lane }

// What the chosen pair does to one design.
pub data Prediction {
  // The pieces of the top strand, in order of position.
  fragments: List<Fragment>,
  // Those that are long enough to see, and at least the resolution away from every piece of the
  // other design.
  distinguishable: List<Fragment>,
}

// A pair of enzymes that tells two designs apart.
pub data Choice {
  // The two names, in the catalog's order.
  enzymes: (Text, Text),
  // The coarsest resolution, in bases, at which one design has a visible piece on each of its
  // strands that can be told from all of the other design's.
  gap: Size,
  // True if neither enzyme cuts one of the rings, which then won't run as its length suggests.
  leaves_ring_uncut: Bool,
  first: Prediction,
  second: Prediction,
}

// A pair needs a catalog of at least two enzymes.
pub data TooFewEnzymes {}

TooFewEnzymes is Shown {
  fn text(self) -> Text { "the catalog has fewer than two enzymes" }
}

// Says whether a choice has a distinguishable fragment, and none that's too close to be one.
pub spec fn keeps_resolution(choice: Choice, resolution: Int) -> Bool {
  choice.first.distinguishable.size + choice.second.distinguishable.size > 0
    and stands_out(choice.first, choice.second, resolution)
    and stands_out(choice.second, choice.first, resolution)
}

pub spec fn stands_out(ours: Prediction, theirs: Prediction, resolution: Int) -> Bool {
  every fragment in ours.distinguishable {
    ours.fragments.has(fragment)
      and every other in theirs.fragments { (fragment.length - other.length).abs() >= resolution }
  }
}

// Says whether every fragment that a choice calls distinguishable is long enough to see.
pub spec fn is_visible(choice: Choice, shortest: Int) -> Bool {
  (every fragment in choice.first.distinguishable { fragment.length >= shortest })
    and every fragment in choice.second.distinguishable { fragment.length >= shortest }
}

// Of two pairs that both tell the designs apart, the one with the greater merit is better.
data Merit { cuts_every_ring: Bool, gap: Size }

Merit is Ordered

fn Merit.of(first: Lane, second: Lane, shortest: VisibleLength) -> Merit {
  claim every resolution: Resolution {
    differ_by(first, second, resolution, shortest) == (resolution <= result.gap)
  }

  Merit {
    cuts_every_ring: not (first.is_uncut_ring or second.is_uncut_ring),
    gap: widest_gap(first, second, shortest),
  }
}

pub fn choose(
  enzymes: [Enzyme],
  first: Dna,
  second: Dna,
  resolution: Resolution,
  shortest: VisibleLength,
) -> Choice? {
  spec question = Question { enzymes, first, second, resolution, shortest }

  claim if result is some(choice) { keeps_resolution(choice, resolution) }
  claim if result is some(choice) { is_visible(choice, shortest) }
  claim question.has_answer(result)

  (i, j) = try search(enzymes, first, second, resolution, shortest)
  describe(enzymes[i], enzymes[j], first, second, resolution, shortest)
}

fn describe(
  a: Enzyme,
  b: Enzyme,
  first: Dna,
  second: Dna,
  resolution: Resolution,
  shortest: VisibleLength,
) -> Choice {
  claim result.enzymes == (a.name, b.name)
  claim scores([a, b], first, second, shortest, result.leaves_ring_uncut, result.gap)
  claim predicts(result.first, [a, b], first, second, resolution, shortest)
  claim predicts(result.second, [a, b], second, first, resolution, shortest)
  claim if result.gap >= resolution { keeps_resolution(result, resolution) }
  claim is_visible(result, shortest)

  ours = pair_lane(a, b, first)
  theirs = pair_lane(a, b, second)
  merit = Merit.of(ours, theirs, shortest)
  proof lanes_differ(ours, theirs, [a, b], first, second, shortest)
  proof lane_has_pieces(ours, [a, b], first)
  proof lane_has_pieces(theirs, [a, b], second)
  prove if merit.gap >= resolution { differ_by(ours, theirs, resolution, shortest) }
  Choice {
    enzymes: (a.name, b.name),
    gap: merit.gap,
    leaves_ring_uncut: not merit.cuts_every_ring,
    first: Prediction {
      fragments: ours.fragments,
      distinguishable: telling_fragments(ours, theirs, resolution, shortest),
    },
    second: Prediction {
      fragments: theirs.fragments,
      distinguishable: telling_fragments(theirs, ours, resolution, shortest),
    },
  }
}

fn pair_lane(a: Enzyme, b: Enzyme, dna: Dna) -> Lane {
  claim result.shows([a, b], dna)

  cuts = a.cuts(dna) + b.cuts(dna)
  lane = Lane.new(dna, cuts)
  proof lane_shows_pair(lane, cuts, a, b, dna)
  lane
}

// Returns the indexes of the best pair. Each enzyme reads the designs only once.
fn search(
  enzymes: [Enzyme],
  first: Dna,
  second: Dna,
  resolution: Resolution,
  shortest: VisibleLength,
) -> (Size, Size)? {
  spec question = Question { enzymes, first, second, resolution, shortest }

  claim if result is some((i, j)) {
    any merit: Merit {
      question.is_earned(merit.rank(i, j)) and question.is_unbeaten(merit.rank(i, j))
    }
  } else {
    question.is_unbeaten(none)
  }

  first_cuts = enzymes.map(enzyme => enzyme.cuts(first))
  second_cuts = enzymes.map(enzyme => enzyme.cuts(second))
  var best: (Size, Size)? = none, best_merit = Merit { cuts_every_ring: false, gap: 0 }
  for i in 0..enzymes.size {
    invariant is_best_before(question, i, 0, best, best_merit)

    for j in i + 1..enzymes.size {
      invariant is_best_before(question, i, j, best, best_merit)

      ours = Lane.new(first, first_cuts[i] + first_cuts[j])
      theirs = Lane.new(second, second_cuts[i] + second_cuts[j])
      merit = Merit.of(ours, theirs, shortest)
      prove scores(
        [enzymes[i], enzymes[j]],
        first,
        second,
        shortest,
        not merit.cuts_every_ring,
        merit.gap,
      ) by {
        lane_shows_pair(ours, first_cuts[i] + first_cuts[j], enzymes[i], enzymes[j], first)
        lane_shows_pair(theirs, second_cuts[i] + second_cuts[j], enzymes[i], enzymes[j], second)
        lanes_differ(ours, theirs, [enzymes[i], enzymes[j]], first, second, shortest)
      }

      if merit.gap >= resolution and merit > best_merit { (best, best_merit) = ((i, j), merit) }
    }
  }

  best
}

spec fn Merit.rank(self, i: Int, j: Int) -> Rank {
  Rank { is_last_resort: not @cuts_every_ring, gap: @gap, i, j }
}

// Says whether this is the best of the pairs that come before the one at `i` and `j`.
spec fn is_best_before(
  question: Question,
  i: Int,
  j: Int,
  best: (Size, Size)?,
  merit: Merit,
) -> Bool {
  rank: Rank? = if best is some((a, b)) { merit.rank(a, b) } else { none }
  (if rank is some(held) {
    question.is_earned(held) and (held.i, held.j) < (i, j)
  } else {
    merit.gap == 0 and not merit.cuts_every_ring
  })
    and every a in 0..question.enzymes.size {
      every b in a + 1..question.enzymes.size {
        if (a, b) < (i, j) { question.is_no_better(a, b, rank) }
      }
    }
}
