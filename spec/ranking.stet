// What it means for a choice to be the best, stated without the search's own `Merit` or its order.

import /src/choice { Choice, Prediction }
import /src/digestion { are_fragments, leaves_ring_uncut }
import /src/dna { Dna }
import /src/enzyme { Enzyme }
import /src/fragments { Fragment }
import /src/gel { Resolution }
import ./gaps { is_apart_by, tells_apart }
import ./pieces { looks_alike }

// What `best_pair` is asked.
pub spec data Question {
  enzymes: List<Enzyme>,
  first: Dna,
  second: Dna,
  resolution: Int,
  shortest: Int,
}

// How well the enzymes at two indexes of the catalog tell the designs apart.
pub spec data Rank { is_last_resort: Bool, gap: Int, i: Int, j: Int }

// A pair that cuts every ring comes first, then the wider gap, and then the catalog's order.
pub spec fn Rank.beats(self, other: Rank) -> Bool {
  if @is_last_resort != other.is_last_resort { return other.is_last_resort }
  if @gap != other.gap { return @gap > other.gap }
  (@i, @j) < (other.i, other.j)
}

// Says whether this is the best pair, with a true account of it, or else that no pair will do.
pub spec fn Question.has_answer(self, found: Choice?) -> Bool {
  choice = found else return @is_unbeaten(none)
  any i in 0..@enzymes.size {
    any j in i + 1..@enzymes.size { @is_won_by(choice, i, j) }
  }
}

pub spec fn Question.is_won_by(self, choice: Choice, i: Int, j: Int) -> Bool {
  rank = Rank { is_last_resort: choice.leaves_ring_uncut, gap: choice.gap, i, j }
  @is_earned(rank)
    and @is_unbeaten(rank)
    and choice.enzymes == (@enzymes[i].name, @enzymes[j].name)
    and predicts(choice.first, [@enzymes[i], @enzymes[j]], @first, @second, @resolution, @shortest)
    and predicts(choice.second, [@enzymes[i], @enzymes[j]], @second, @first, @resolution, @shortest)
}

// Says whether a pair will do, and has exactly this rank.
pub spec fn Question.is_earned(self, rank: Rank) -> Bool {
  0 <= rank.i < rank.j < @enzymes.size
    and rank.gap >= @resolution
    and scores(
      [@enzymes[rank.i], @enzymes[rank.j]],
      @first,
      @second,
      @shortest,
      rank.is_last_resort,
      rank.gap,
    )
}

pub spec fn scores(
  pair: [Enzyme],
  first: Dna,
  second: Dna,
  shortest: Int,
  is_last: Bool,
  widest: Int,
) -> Bool {
  is_last == is_last_resort(pair, first, second) and every gap: Resolution {
    tells_apart(pair, first, second, gap, shortest) == (gap <= widest)
  }
}

// With no best pair, this says that none will do.
pub spec fn Question.is_unbeaten(self, best: Rank?) -> Bool {
  every i in 0..@enzymes.size {
    every j in i + 1..@enzymes.size { @is_no_better(i, j, best) }
  }
}

pub spec fn Question.is_no_better(self, i: Int, j: Int, best: Rank?) -> Bool {
  pair = [@enzymes[i], @enzymes[j]]
  every gap: Resolution {
    if gap >= @resolution and tells_apart(pair, @first, @second, gap, @shortest) {
      best is some(rank)
        and not Rank { is_last_resort: is_last_resort(pair, @first, @second), gap, i, j }.beats(
          rank
        )
    }
  }
}

pub spec fn is_last_resort(pair: [Enzyme], first: Dna, second: Dna) -> Bool {
  opaque
  leaves_ring_uncut(pair, first) or leaves_ring_uncut(pair, second)
}

// Says whether these are one design's fragments, and its distinguishable ones are exactly
// those that are long enough to see and that the other design has none near.
pub spec fn predicts(
  prediction: Prediction,
  pair: [Enzyme],
  ours: Dna,
  theirs: Dna,
  resolution: Int,
  shortest: Int,
) -> Bool {
  opaque
  are_fragments(prediction.fragments, pair, ours, :top) and every fragment: Fragment {
    prediction.distinguishable.has(fragment)
      == (prediction.fragments.has(fragment)
        and fragment.length >= shortest
        and is_apart_by(fragment.length, pair, theirs, resolution))
  }
}

// The answer depends only on the lengths that each pair leaves, and on the rings that it can't cut.
pub proof fn answers_agree(one: Question, other: Question, before: Choice?, after: Choice?) {
  require one.has_answer(before), other.has_answer(after)
  require one.enzymes == other.enzymes, one.resolution == other.resolution, 1 <= one.resolution
  require one.shortest == other.shortest
  require every a in one.enzymes {
    every b in one.enzymes {
      looks_alike([a, b], one.first, other.first) and looks_alike([a, b], one.second, other.second)
    }
  }

  claim is_same_choice(before, after)

  prove every i in 0..one.enzymes.size {
    every j in 0..one.enzymes.size { pairs_agree(one, other, [one.enzymes[i], one.enzymes[j]]) }
  } by {
    alike_pairs_agree(one, other, [one.enzymes[i], one.enzymes[j]])
  }
}

pub spec fn is_same_choice(before: Choice?, after: Choice?) -> Bool {
  one = before else return after is none
  after is some(other)
    and one.enzymes == other.enzymes
    and one.gap == other.gap
    and one.leaves_ring_uncut == other.leaves_ring_uncut
}

spec fn pairs_agree(one: Question, other: Question, pair: [Enzyme]) -> Bool {
  is_last_resort(pair, one.first, one.second) == is_last_resort(pair, other.first, other.second)
    and every gap: Int {
      tells_apart(pair, one.first, one.second, gap, one.shortest)
        == tells_apart(pair, other.first, other.second, gap, other.shortest)
    }
}

proof fn alike_pairs_agree(one: Question, other: Question, pair: [Enzyme]) {
  require looks_alike(pair, one.first, other.first), looks_alike(pair, one.second, other.second)
  require one.shortest == other.shortest
  claim pairs_agree(one, other, pair)
}
