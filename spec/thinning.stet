// The proof that a band limit only takes the crowded digests out of a screen's ranking.

import /src/catalog { has_distinct_names }
import /src/digestion { are_fragments }
import /src/dna { Dna }
import /src/enzyme { Enzyme }
import /src/fragments { Fragment }
import /src/suggestion { Suggestion }
import ./pieces { starts_decide_fragments }
import ./rewriting { best_is_unique }
import ./shortlist { Place, Screen, Shortlist, are_in_order }

// Says whether `found` is the first `count` of the suggestions in `all` that aren't crowded.
pub spec fn is_thinned(
  question: Screen,
  all: [Suggestion],
  found: [Suggestion],
  count: Int,
) -> Bool {
  opaque
  kept = all.filter(suggestion => is_kept(question, suggestion))
  found.size == min(count, kept.size)
    and every at in 0..found.size { is_unchanged(kept[at], found[at]) }
}

// Says whether a suggestion names a digest that isn't crowded.
pub spec fn is_kept(question: Screen, suggestion: Suggestion) -> Bool {
  opaque
  any i in 0..question.enzymes.size {
    any j in i..question.enzymes.size {
      (a, b) = (question.enzymes[i].name, question.enzymes[j].name)
      suggestion.enzymes == (if i == j { [a] } else { [a, b] })
        and not question.is_crowded(question.pair(i, j))
    }
  }
}

// Says whether two suggestions have the same enzymes, margins, warnings and fragments, and call the
// same ones distinguishable.
pub spec fn is_unchanged(before: Suggestion, after: Suggestion) -> Bool {
  opaque
  before.enzymes == after.enzymes
    and before.margin == after.margin
    and before.leaves_ring_uncut == after.leaves_ring_uncut
    and before.leaves_blank_lane == after.leaves_blank_lane
    and before.fragments == after.fragments
    and before.verdicts.size == after.verdicts.size
    and every at in 0..before.verdicts.size {
      (one, other) = (before.verdicts[at], after.verdicts[at])
      one.margin == other.margin and one.fragments == other.fragments and every fragment: Fragment {
        one.distinguishable.has(fragment) == other.distinguishable.has(fragment)
          and one.intended_distinguishable.has(fragment)
            == other.intended_distinguishable.has(fragment)
      }
    }
}

spec fn unlimited(question: Screen) -> Screen { Screen { ..question, band_limit: none } }

spec fn uncrowded(question: Screen, places: [Place]) -> List<Place> {
  places.filter(place => not question.is_crowded(question.pair(place.i, place.j)))
}

pub proof fn limit_thins(
  question: Screen,
  all: [Suggestion],
  enough: Int,
  found: [Suggestion],
  count: Int,
) {
  require has_distinct_names(question.enzymes), question.has_answer(found, count)
  require unlimited(question).has_answer(all, enough), all.size < enough
  claim is_thinned(question, all, found, count)

  prove every whole: Shortlist {
    every best: Shortlist {
      if unlimited(question).is_best(whole.places, enough)
          and unlimited(question).describes_all(all, whole.places)
          and question.is_best(best.places, count)
          and question.describes_all(found, best.places) {
        is_thinned(question, all, found, count)
      }
    }
  } by {
    lists_thin(question, all, whole.places, found, best.places, count)
  }
}

proof fn lists_thin(
  question: Screen,
  all: [Suggestion],
  whole: [Place],
  found: [Suggestion],
  best: [Place],
  count: Int,
) {
  require has_distinct_names(question.enzymes)
  require unlimited(question).is_ranking(whole), unlimited(question).describes_all(all, whole)
  require question.is_best(best, count), question.describes_all(found, best)
  claim is_thinned(question, all, found, count)

  kept = all.filter(suggestion => is_kept(question, suggestion))
  ranking = uncrowded(question, whole)
  ranking_thins(question, whole)
  accounts_thin(question, all, whole)
  first = ranking[..min(count, ranking.size)]
  prove question.is_best(first, count)
  best_is_unique(question, first, best, count)
  prove every at in 0..found.size { is_unchanged(kept[at], found[at]) } by {
    account_is_unique(question, kept[at], found[at], best[at])
  }
}

proof fn ranking_thins(question: Screen, whole: [Place]) {
  require unlimited(question).is_ranking(whole)
  claim question.is_ranking(uncrowded(question, whole))

  order_stays(question, whole)
  prove every i in 0..question.enzymes.size {
    every j in i..question.enzymes.size {
      question.place_of(i, j) == unlimited(question).place_of(i, j)
        and question.is_eligible(i, j)
          == (unlimited(question).is_eligible(i, j)
            and not question.is_crowded(question.pair(i, j)))
    }
  }
}

proof fn order_stays(question: Screen, places: [Place]) {
  require are_in_order(places)
  decreases places.size
  claim are_in_order(uncrowded(question, places))

  if places.size == 0 { return }
  last = places.size - 1
  order_stays(question, places[..last])
}

proof fn accounts_thin(question: Screen, all: [Suggestion], whole: [Place]) {
  require has_distinct_names(question.enzymes), unlimited(question).describes_all(all, whole)
  decreases all.size
  claim question.describes_all(
    all.filter(suggestion => is_kept(question, suggestion)),
    uncrowded(question, whole),
  )

  if all.size == 0 { return }
  last = all.size - 1
  accounts_thin(question, all[..last], whole[..last])
}

proof fn account_is_unique(question: Screen, before: Suggestion, after: Suggestion, place: Place) {
  require question.describes(before, place), question.describes(after, place)
  claim is_unchanged(before, after)

  pair = question.pair(place.i, place.j)
  fragments_are_unique(before.fragments, after.fragments, pair, question.intended)
  prove every at in 0..question.mistakes.size {
    before.verdicts[at].fragments == after.verdicts[at].fragments
  } by {
    fragments_are_unique(
      before.verdicts[at].fragments,
      after.verdicts[at].fragments,
      pair,
      question.mistakes[at],
    )
  }
}

proof fn fragments_are_unique(a: [Fragment], b: [Fragment], pair: [Enzyme], dna: Dna) {
  require are_fragments(a, pair, dna, :top), are_fragments(b, pair, dna, :top)
  claim a == b

  starts_decide_fragments(a, b, dna.bases.size)
}
