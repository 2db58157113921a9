// The proof that a screen's answer doesn't depend on how its designs are written, or on the order
// of its mistakes.

import /src/digestion { is_cut, leaves_ring_uncut }
import /src/dna { Dna }
import /src/enzyme { Enzyme }
import /src/gel { Gel }
import /src/suggestion { Suggestion }
import ./blank { leaves_blank_lane }
import ./catching { catches, has_clear_piece, is_clear_by, margin_of }
import ./crowding { crowds }
import ./molecule { is_same_molecule, molecules_look_alike }
import ./pieces { looks_alike }
import ./shortlist { Place, Screen, Shortlist, narrowest }

// Says whether the second screen has the first one's designs, with its mistakes in the order of
// `reordered`, and each written from any start and either strand.
pub spec fn is_same_screen(one: Screen, other: Screen, reordered: [Dna]) -> Bool {
  one.enzymes == other.enzymes
    and one.gel == other.gel
    and one.band_limit == other.band_limit
    and is_same_molecule(one.intended, other.intended)
    and is_permutation(one.mistakes, reordered)
    and other.mistakes.size == reordered.size
    and every at in 0..reordered.size { is_same_molecule(reordered[at], other.mistakes[at]) }
}

// Says whether two suggestions have the same enzymes, warnings and margin, and give a mistake the
// same margin wherever it's listed.
pub spec fn is_same_suggestion(
  before: Suggestion,
  after: Suggestion,
  mistakes: [Dna],
  rewritten: [Dna],
) -> Bool {
  before.enzymes == after.enzymes
    and before.leaves_ring_uncut == after.leaves_ring_uncut
    and before.leaves_blank_lane == after.leaves_blank_lane
    and before.margin == after.margin
    and before.verdicts.size == mistakes.size
    and after.verdicts.size == rewritten.size
    and every a in 0..mistakes.size {
      every b in 0..rewritten.size {
        if is_same_molecule(mistakes[a], rewritten[b]) {
          before.verdicts[a].margin == after.verdicts[b].margin
        }
      }
    }
}

pub proof fn screens_agree(
  one: Screen,
  other: Screen,
  reordered: [Dna],
  before: [Suggestion],
  after: [Suggestion],
  count: Int,
) {
  require is_same_screen(one, other, reordered)
  require one.has_answer(before, count), other.has_answer(after, count)
  claim before.size == after.size and every at in 0..before.size {
    is_same_suggestion(before[at], after[at], one.mistakes, other.mistakes)
  }

  prove every first: Shortlist {
    every second: Shortlist {
      if one.is_best(first.places, count)
          and one.describes_all(before, first.places)
          and other.is_best(second.places, count)
          and other.describes_all(after, second.places) {
        before.size == after.size and every at in 0..before.size {
          is_same_suggestion(before[at], after[at], one.mistakes, other.mistakes)
        }
      }
    }
  } by {
    best_stays(one, other, reordered, second.places, count)
    best_is_unique(one, first.places, second.places, count)
    prove every at in 0..before.size {
      is_same_suggestion(before[at], after[at], one.mistakes, other.mistakes)
    } by {
      suggestions_agree(one, other, before[at], after[at], first.places[at])
    }
  }
}

proof fn suggestions_agree(
  one: Screen,
  other: Screen,
  before: Suggestion,
  after: Suggestion,
  place: Place,
) {
  require one.enzymes == other.enzymes,
    one.gel == other.gel,
    is_same_molecule(one.intended, other.intended)
  require one.describes(before, place), other.describes(after, place)
  claim is_same_suggestion(before, after, one.mistakes, other.mistakes)

  pair = one.pair(place.i, place.j)
  blank_lane_stays(pair, one.intended, other.intended, one.gel)
  prove every a in 0..one.mistakes.size {
    every b in 0..other.mistakes.size {
      if is_same_molecule(one.mistakes[a], other.mistakes[b]) {
        margin_of(pair, one.intended, one.mistakes[a], one.gel)
          == margin_of(pair, other.intended, other.mistakes[b], one.gel)
      }
    }
  } by {
    margin_stays(pair, one.intended, one.mistakes[a], other.intended, other.mistakes[b], one.gel)
  }
}

pub proof fn best_is_unique(question: Screen, first: [Place], second: [Place], count: Int) {
  require question.is_best(first, count), question.is_best(second, count)
  claim first == second

  starts_agree(question, first, second, count, min(first.size, second.size))

  // The first list can't be the shorter.
  prove if first.size < second.size {
    not first.has(second[first.size]) and question.is_earned(second[first.size])
  }

  // Nor can the second list be the shorter, since it would leave a digest off before it's full.
  prove if second.size < first.size {
    not second.has(first[second.size]) and question.is_earned(first[second.size])
  }
}

proof fn starts_agree(question: Screen, first: [Place], second: [Place], count: Int, size: Int) {
  require question.is_best(first, count), question.is_best(second, count)
  require 0 <= size <= first.size, size <= second.size
  decreases size
  claim every at in 0..size { first[at] == second[at] }

  if size == 0 { return }
  last = size - 1
  starts_agree(question, first, second, count, last)
  next_is_unbeaten(question, first, count, last, second[last])
  next_is_unbeaten(question, second, count, last, first[last])
}

// What isn't earlier on the list is either at this position, or worse than what is.
proof fn next_is_unbeaten(question: Screen, places: [Place], count: Int, at: Int, rival: Place) {
  require question.is_best(places, count), question.is_earned(rival), 0 <= at < places.size
  require every earlier in 0..at { places[earlier].beats(rival) }
  claim places[at] == rival or places[at].beats(rival)
}

proof fn best_stays(one: Screen, other: Screen, reordered: [Dna], places: [Place], count: Int) {
  require is_same_screen(one, other, reordered), other.is_best(places, count)
  claim one.is_best(places, count)

  prove every i in 0..one.enzymes.size {
    every j in i..one.enzymes.size {
      one.place_of(i, j) == other.place_of(i, j)
        and one.is_eligible(i, j) == other.is_eligible(i, j)
    }
  } by {
    scores_stay(one, other, reordered, one.pair(i, j))
    scores_stay(one, other, reordered, one.pair(i, i))
    scores_stay(one, other, reordered, one.pair(j, j))
    crowding_stays(one, other, reordered, one.pair(i, j))
  }
}

proof fn crowding_stays(one: Screen, other: Screen, reordered: [Dna], pair: [Enzyme]) {
  require is_same_screen(one, other, reordered)
  claim one.is_crowded(pair) == other.is_crowded(pair)

  limit = one.band_limit else return
  bands_stay(pair, one.intended, other.intended, one.gel, limit)

  // Each mistake is rewritten on its own.
  prove every at in 0..reordered.size {
    crowds(pair, reordered[at], one.gel, limit) == crowds(pair, other.mistakes[at], one.gel, limit)
  } by {
    // Its bands stay for the same reason as the intended design's.
    bands_stay(pair, reordered[at], other.mistakes[at], one.gel, limit)
  }
}

// This is why both strands are counted: turning a design swaps their bands.
proof fn bands_stay(pair: [Enzyme], design: Dna, other: Dna, gel: Gel, limit: Int) {
  require is_same_molecule(design, other)
  claim crowds(pair, design, gel, limit) == crowds(pair, other, gel, limit)

  molecules_look_alike(pair, design, other)
}

// For the same reason, it's enough that either strand is blank.
proof fn blank_lane_stays(pair: [Enzyme], design: Dna, other: Dna, gel: Gel) {
  require is_same_molecule(design, other)
  claim leaves_blank_lane(pair, design, gel) == leaves_blank_lane(pair, other, gel)

  molecules_look_alike(pair, design, other)
}

proof fn scores_stay(one: Screen, other: Screen, reordered: [Dna], pair: [Enzyme]) {
  require is_same_screen(one, other, reordered)
  claim one.cuts_any(pair) == other.cuts_any(pair)
  claim one.leaves_any_uncut(pair) == other.leaves_any_uncut(pair)
  claim one.margins(pair).count(margin => margin > 0)
    == other.margins(pair).count(margin => margin > 0)
  claim narrowest(one.margins(pair)) == narrowest(other.margins(pair))

  molecules_look_alike(pair, one.intended, other.intended)
  prove every at in 0..reordered.size {
    is_cut(pair, reordered[at]) == is_cut(pair, other.mistakes[at])
      and leaves_ring_uncut(pair, reordered[at]) == leaves_ring_uncut(pair, other.mistakes[at])
      and margin_of(pair, one.intended, reordered[at], one.gel)
        == margin_of(pair, other.intended, other.mistakes[at], one.gel)
  } by {
    // Rewriting a mistake doesn't change whether it's cut.
    molecules_look_alike(pair, reordered[at], other.mistakes[at])
    margin_stays(pair, one.intended, reordered[at], other.intended, other.mistakes[at], one.gel)
  }

  prove other.margins(pair)
    == reordered.map(mistake => margin_of(pair, one.intended, mistake, one.gel))
  prove is_permutation(one.margins(pair), other.margins(pair))
  permutation_has_same_items(one.margins(pair), other.margins(pair))
}

proof fn margin_stays(
  pair: [Enzyme],
  intended: Dna,
  mistake: Dna,
  new_intended: Dna,
  new_mistake: Dna,
  gel: Gel,
) {
  require is_same_molecule(intended, new_intended), is_same_molecule(mistake, new_mistake)
  claim margin_of(pair, intended, mistake, gel) == margin_of(pair, new_intended, new_mistake, gel)

  molecules_look_alike(pair, intended, new_intended)

  // The mistake is rewritten on its own.
  molecules_look_alike(pair, mistake, new_mistake)
  prove every percent in gel.percentage..=100 {
    catches(pair, intended, mistake, gel, percent)
      == catches(pair, new_intended, new_mistake, gel, percent)
  } by {
    clear_strands_stay(pair, intended, mistake, new_intended, new_mistake, gel, percent)
    clear_strands_stay(pair, mistake, intended, new_mistake, new_intended, gel, percent)
  }
}

proof fn clear_strands_stay(
  pair: [Enzyme],
  ours: Dna,
  theirs: Dna,
  new_ours: Dna,
  new_theirs: Dna,
  gel: Gel,
  percent: Int,
) {
  require looks_alike(pair, ours, new_ours), looks_alike(pair, theirs, new_theirs)
  claim (has_clear_piece(pair, ours, :top, theirs, gel, percent)
      and has_clear_piece(pair, ours, :bottom, theirs, gel, percent))
    == (has_clear_piece(pair, new_ours, :top, new_theirs, gel, percent)
      and has_clear_piece(pair, new_ours, :bottom, new_theirs, gel, percent))

  prove every length: Size {
    is_clear_by(length, pair, theirs, gel, percent)
      == is_clear_by(length, pair, new_theirs, gel, percent)
  }
}

// Each of its pieces is matched by one of the same length.
pub proof fn same_molecule_is_missed(pair: [Enzyme], design: Dna, other: Dna, gel: Gel) {
  require is_same_molecule(design, other)
  claim margin_of(pair, design, other, gel) == 0

  molecules_look_alike(pair, design, other)
  prove every percent in gel.percentage..=100 { not catches(pair, design, other, gel, percent) }
}
