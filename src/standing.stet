// The order that a screen's digests are sorted in, and the proof that it's the ranking.

import /spec/shortlist { Place, Screen }

// How well the enzymes at `i` and `j` do. An enzyme alone is paired with itself, since a repeated
// cut changes no fragment.
pub data Standing { caught: Size, leaves_ring_uncut: Bool, margin: Size, i: Size, j: Size }

// The best digest has the least key.
pub fn Standing.key(self) -> (Int, Bool, Int, Bool, Int, Int) {
  (-@caught, @leaves_ring_uncut, -@margin, @i != @j, @i, @j)
}

pub spec fn Standing.place(self) -> Place {
  Place { caught: @caught, leaves_ring_uncut: @leaves_ring_uncut, margin: @margin, i: @i, j: @j }
}

pub spec fn places(standings: [Standing]) -> List<Place> {
  standings.map(standing => standing.place())
}

// Says whether these are just the eligible digests that come before the one at `i` and `j`, once
// each.
pub spec fn are_all_before(question: Screen, standings: [Standing], i: Int, j: Int) -> Bool {
  (every standing in standings {
    question.is_earned(standing.place()) and (standing.i, standing.j) < (i, j)
  })
    and are_distinct(standings)
    and every a in 0..question.enzymes.size {
      every b in a..question.enzymes.size {
        if (a, b) < (i, j) and question.is_eligible(a, b) {
          any standing in standings { standing.i == a and standing.j == b }
        }
      }
    }
}

spec fn are_distinct(standings: [Standing]) -> Bool {
  every later in 0..standings.size {
    every earlier in 0..later {
      (standings[earlier].i, standings[earlier].j) != (standings[later].i, standings[later].j)
    }
  }
}

pub proof fn sorted_are_ranked(question: Screen, unsorted: [Standing], standings: [Standing]) {
  require are_all_before(question, unsorted, question.enzymes.size, 0)
  require is_permutation(standings, unsorted)
  require every later in 0..standings.size {
    every earlier in 0..later { standings[earlier].key() <= standings[later].key() }
  }

  claim question.is_ranking(places(standings))
  claim every standing in standings { question.is_earned(standing.place()) }

  prove are_distinct(standings)
}
