// What it means for a screen's suggestions to be the best, stated without the search's own
// `Standing` or its order.

import /src/digestion { are_fragments, is_cut, leaves_ring_uncut }
import /src/dna { Dna }
import /src/enzyme { Enzyme }
import /src/fragments { Fragment }
import /src/gel { Gel }
import /src/suggestion { BandLimit, Suggestion, Verdict }
import ./blank { leaves_blank_lane }
import ./catching { is_clear_by, margin_of }
import ./crowding { crowds }

// What `screen` is asked, apart from the count.
pub spec data Screen {
  enzymes: List<Enzyme>,
  intended: Dna,
  mistakes: List<Dna>,
  gel: Gel,
  band_limit: BandLimit?,
}

// How well the enzymes at two indexes of the catalog do. For an enzyme alone, they're the same.
pub spec data Place { caught: Int, leaves_ring_uncut: Bool, margin: Int, i: Int, j: Int }

pub spec fn Place.beats(self, other: Place) -> Bool {
  if @caught != other.caught { return @caught > other.caught }
  if @leaves_ring_uncut != other.leaves_ring_uncut { return other.leaves_ring_uncut }
  if @margin != other.margin { return @margin > other.margin }
  if (@i == @j) != (other.i == other.j) { return @i == @j }
  (@i, @j) < (other.i, other.j)
}

pub spec fn are_in_order(places: [Place]) -> Bool {
  every later in 0..places.size {
    every earlier in 0..later { places[earlier].beats(places[later]) }
  }
}

pub spec data Shortlist { places: List<Place> }

// Says whether these are the best digests in order, with a true account of each.
pub spec fn Screen.has_answer(self, found: [Suggestion], count: Int) -> Bool {
  opaque
  any list: Shortlist {
    @is_best(list.places, count) and @describes_all(found, list.places)
  }
}

// A digest is left off only if the list is full of better ones. None beats itself, so none is
// listed twice.
pub spec fn Screen.is_best(self, places: [Place], count: Int) -> Bool {
  places.size <= count
    and (every place in places { @is_earned(place) })
    and are_in_order(places)
    and every i in 0..@enzymes.size {
      every j in i..@enzymes.size {
        if @is_eligible(i, j) and not places.has(@place_of(i, j)) {
          places.size == count and every place in places { place.beats(@place_of(i, j)) }
        }
      }
    }
}

pub spec fn Screen.is_earned(self, place: Place) -> Bool {
  0 <= place.i <= place.j < @enzymes.size
    and @is_eligible(place.i, place.j)
    and place == @place_of(place.i, place.j)
}

// Says whether a digest is tried, catches something and isn't crowded.
pub spec fn Screen.is_eligible(self, i: Int, j: Int) -> Bool {
  @cuts_any(@pair(i, i))
    and @cuts_any(@pair(j, j))
    and @place_of(i, j).caught > 0
    and not @is_crowded(@pair(i, j))
}

pub spec fn Screen.is_crowded(self, pair: [Enzyme]) -> Bool {
  opaque
  limit = @band_limit else return false
  crowds(pair, @intended, @gel, limit)
    or any mistake in @mistakes { crowds(pair, mistake, @gel, limit) }
}

pub spec fn Screen.pair(self, i: Int, j: Int) -> List<Enzyme> {
  if 0 <= i <= j < @enzymes.size { [@enzymes[i], @enzymes[j]] } else { [] }
}

pub spec fn Screen.cuts_any(self, pair: [Enzyme]) -> Bool {
  opaque
  is_cut(pair, @intended) or any mistake in @mistakes { is_cut(pair, mistake) }
}

pub spec fn Screen.place_of(self, i: Int, j: Int) -> Place {
  opaque

  claim result.i == i and result.j == j

  margins = @margins(@pair(i, j))
  Place {
    caught: margins.count(margin => margin > 0),
    leaves_ring_uncut: @leaves_any_uncut(@pair(i, j)),
    margin: narrowest(margins),
    i,
    j,
  }
}

pub spec fn Screen.margins(self, pair: [Enzyme]) -> List<Int> {
  @mistakes.map(mistake => margin_of(pair, @intended, mistake, @gel))
}

pub spec fn Screen.leaves_any_uncut(self, pair: [Enzyme]) -> Bool {
  opaque
  leaves_ring_uncut(pair, @intended)
    or any mistake in @mistakes { leaves_ring_uncut(pair, mistake) }
}

// Returns the smallest margin that's above 0, or 0 if there's none.
pub spec fn narrowest(margins: [Int]) -> Int {
  opaque

  claim result == 0 or (result > 0 and margins.has(result))
  claim every margin in margins {
    if margin > 0 { 0 < result <= margin }
  }

  var least = 0
  for margin in margins {
    if margin > 0 and (least == 0 or margin < least) { least = margin }
  }

  least
}

pub spec fn Screen.describes_all(self, found: [Suggestion], places: [Place]) -> Bool {
  found.size == places.size and every at in 0..found.size { @describes(found[at], places[at]) }
}

pub spec fn Screen.describes(self, suggestion: Suggestion, place: Place) -> Bool {
  opaque
  pair = @pair(place.i, place.j)
  pair.size == 2
    and suggestion.enzymes
      == (if place.i == place.j { [pair[0].name] } else { [pair[0].name, pair[1].name] })
    and suggestion.margin == place.margin
    and suggestion.leaves_ring_uncut == place.leaves_ring_uncut
    and suggestion.leaves_blank_lane == leaves_blank_lane(pair, @intended, @gel)
    and are_fragments(suggestion.fragments, pair, @intended, :top)
    and suggestion.verdicts.size == @mistakes.size
    and every at in 0..@mistakes.size {
      suggestion.verdicts[at].margin == margin_of(pair, @intended, @mistakes[at], @gel)
        and lists_fragments(
          suggestion.verdicts[at],
          suggestion.fragments,
          pair,
          @intended,
          @mistakes[at],
          @gel,
        )
    }
}

// Says whether a verdict has the mistake's fragments, and calls distinguishable exactly those of
// each design that stand clear, or none if the mistake is missed.
pub spec fn lists_fragments(
  verdict: Verdict,
  intended_fragments: [Fragment],
  pair: [Enzyme],
  intended: Dna,
  mistake: Dna,
  gel: Gel,
) -> Bool {
  opaque
  are_fragments(verdict.fragments, pair, mistake, :top)
    and (every fragment: Fragment {
      verdict.distinguishable.has(fragment)
        == (verdict.margin > 0
          and verdict.fragments.has(fragment)
          and is_clear_by(fragment.length, pair, intended, gel, gel.percentage))
    })
    and every fragment: Fragment {
      verdict.intended_distinguishable.has(fragment)
        == (verdict.margin > 0
          and intended_fragments.has(fragment)
          and is_clear_by(fragment.length, pair, mistake, gel, gel.percentage))
    }
}

// Says whether these are all the eligible digests, in order.
pub spec fn Screen.is_ranking(self, places: [Place]) -> Bool {
  (every place in places { @is_earned(place) })
    and are_in_order(places)
    and every i in 0..@enzymes.size {
      every j in i..@enzymes.size {
        if @is_eligible(i, j) { places.has(@place_of(i, j)) }
      }
    }
}

pub proof fn best_are_first(question: Screen, ranking: [Place], found: [Suggestion], count: Int) {
  require question.is_ranking(ranking), found.size == min(count, ranking.size)
  require every at in 0..found.size { question.describes(found[at], ranking[at]) }
  claim question.has_answer(found, count)

  list = Shortlist { places: ranking[..found.size] }
  prove question.is_best(list.places, count)
  prove question.describes_all(found, list.places)
}
