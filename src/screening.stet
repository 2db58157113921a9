// Ranks every enzyme and every pair by how well it tells a design from all its likely mistakes.

import ./bands { lane_shows_pair }
import ./catching { lanes_have_margin, margin_of }
import ./dna { Dna }
import ./enzyme { Cut, Enzyme }
import ./fragments { Fragment }
import ./gel { Lane }
import ./margin { Gel }

// The most suggestions that a screen should return.
pub type SuggestionCount = Int where it >= 1, "the count of suggestions has to be at least 1"

// What a digest shows of one mistake. All the fragments are the top strand's, in order of position.
pub data Verdict {
  // A percentage, which is 0 if the mistake is missed.
  margin: Size,
  // The mistake's fragments.
  fragments: List<Fragment>,
  // Those that stand clear of the intended design's pieces. A missed mistake has none.
  distinguishable: List<Fragment>,
  // The intended design's fragments that stand clear of this mistake's pieces, or none if it's
  // missed.
  intended_distinguishable: List<Fragment>,
}

// A digest that catches at least one mistake.
pub data Suggestion {
  // One name or two, in the catalog's order.
  enzymes: List<Text>,
  // The smallest margin among the mistakes that it catches.
  margin: Size,
  // True if it doesn't cut one of the rings, which then won't run as its length suggests.
  leaves_ring_uncut: Bool,
  // The pieces of the intended design's top strand, in order of position.
  fragments: List<Fragment>,
  // One for each mistake, in the order given.
  verdicts: List<Verdict>,
}

// A screen needs at least one mistake.
pub data NoMistakes {}

NoMistakes is Shown {
  fn text(self) -> Text { "a screen needs at least one mistake" }
}

// Returns the best digests that catch anything, with the best one first.
pub fn suggest(
  enzymes: [Enzyme],
  intended: Dna,
  mistakes: [Dna],
  gel: Gel,
  count: SuggestionCount,
) -> List<Suggestion> {
  surveys = enzymes.map(enzyme => Survey.of(enzyme, intended, mistakes))
  var standings = standings_of(surveys, intended, mistakes, gel)
  standings.sort_by(standing => standing.key())

  // Keeping every digest's lanes would take far more memory than running the best ones again.
  standings.first_items(count).map(standing => {
    (a, b) = (surveys[standing.i], surveys[standing.j])
    run = Run.of(a, b, intended, mistakes, gel)
    Suggestion {
      enzymes: if standing.i == standing.j {
        [a.enzyme.name]
      } else {
        [a.enzyme.name, b.enzyme.name]
      },
      margin: standing.margin,
      leaves_ring_uncut: standing.leaves_ring_uncut,
      fragments: run.intended.fragments,
      verdicts: List.filled_by(mistakes.size, at => run.verdict(at, gel)),
    }
  })
}

// Lists the digests that catch anything, in the catalog's order.
fn standings_of(surveys: [Survey], intended: Dna, mistakes: [Dna], gel: Gel) -> List<Standing> {
  proved require every survey in surveys { survey.covers(intended, mistakes) }
  claim every standing in result { standing.i <= standing.j < surveys.size }

  var standings = List<Standing>()
  for i in 0..surveys.size {
    for j in i..surveys.size {
      if surveys[i].is_idle() or surveys[j].is_idle() { continue }

      run = Run.of(surveys[i], surveys[j], intended, mistakes, gel)
      if run.standing(i, j) is some(standing) { standings.push(standing) }
    }
  }

  standings
}

// One enzyme's cuts in each design, so that it reads the designs only once.
data Survey { enzyme: Enzyme, intended: List<Cut>, mistakes: List<List<Cut>> }

fn Survey.of(enzyme: Enzyme, intended: Dna, mistakes: [Dna]) -> Survey {
  claim result.enzyme == enzyme and result.covers(intended, mistakes)

  Survey {
    enzyme,
    intended: enzyme.cuts(intended),
    mistakes: mistakes.map(mistake => enzyme.cuts(mistake)),
  }
}

spec fn Survey.covers(self, intended: Dna, mistakes: [Dna]) -> Bool {
  are_cuts(@intended, @enzyme, intended)
    and @mistakes.size == mistakes.size
    and every at in 0..mistakes.size { are_cuts(@mistakes[at], @enzyme, mistakes[at]) }
}

spec fn are_cuts(cuts: [Cut], enzyme: Enzyme, dna: Dna) -> Bool {
  every cut: Cut { cuts.has(cut) == enzyme.makes(dna, cut) }
}

fn Survey.is_idle(self) -> Bool {
  @intended.is_empty() and @mistakes.all(cuts => cuts.is_empty())
}

// How well the enzymes at `i` and `j` do. An enzyme alone is paired with itself, since a repeated
// cut changes no fragment.
data Standing { missed: Size, leaves_ring_uncut: Bool, margin: Size, i: Size, j: Size }

// The best digest has the least key.
fn Standing.key(self) -> (Int, Bool, Int, Bool, Int, Int) {
  (@missed, @leaves_ring_uncut, -@margin, @i != @j, @i, @j)
}

// One digest of all the designs on the gel, with each mistake's margin.
data Run { intended: Lane, mistakes: List<Lane>, margins: List<Size> }

fn Run.of(a: Survey, b: Survey, intended: Dna, mistakes: [Dna], gel: Gel) -> Run {
  proved require a.covers(intended, mistakes), b.covers(intended, mistakes)
  spec pair = [a.enzyme, b.enzyme]
  claim result.shows(pair, intended, mistakes, gel)

  ours = Lane.new(intended, a.intended + b.intended)
  proof lane_shows_pair(ours, a.intended + b.intended, a.enzyme, b.enzyme, intended)
  var lanes = List<Lane>(), margins = List<Size>()
  for at, mistake in mistakes {
    invariant lanes.size == at and margins.size == at
    invariant every done in 0..at {
      lanes[done].shows(pair, mistakes[done])
        and margins[done] == margin_of(pair, intended, mistakes[done], gel)
    }

    lane = Lane.new(mistake, a.mistakes[at] + b.mistakes[at])
    proof lane_shows_pair(lane, a.mistakes[at] + b.mistakes[at], a.enzyme, b.enzyme, mistake)
    proof lanes_have_margin(ours, lane, pair, intended, mistake, gel)
    margins.push(gel.margin(ours, lane))
    lanes.push(lane)
  }

  Run { intended: ours, mistakes: lanes, margins }
}

spec fn Run.shows(self, pair: [Enzyme], intended: Dna, mistakes: [Dna], gel: Gel) -> Bool {
  @intended.shows(pair, intended)
    and @mistakes.size == mistakes.size
    and @margins.size == mistakes.size
    and every at in 0..mistakes.size {
      @mistakes[at].shows(pair, mistakes[at])
        and @margins[at] == margin_of(pair, intended, mistakes[at], gel)
    }
}

// Returns none if every mistake is missed.
fn Run.standing(self, i: Size, j: Size) -> Standing? {
  narrowest = try @margins.filter(margin => margin > 0).min()
  Standing {
    missed: @margins.count(margin => margin == 0),
    leaves_ring_uncut: @intended.is_uncut_ring or @mistakes.any(lane => lane.is_uncut_ring),
    margin: narrowest,
    i,
    j,
  }
}

fn Run.verdict(self, at: Size, gel: Gel) -> Verdict {
  require at < @mistakes.size, at < @margins.size

  (lane, margin) = (@mistakes[at], @margins[at])

  // A missed mistake may still have a top-strand piece that stands clear.
  Verdict {
    margin,
    fragments: lane.fragments,
    distinguishable: if margin > 0 { gel.clear_fragments(lane, @intended) } else { [] },
    intended_distinguishable: if margin > 0 { gel.clear_fragments(@intended, lane) } else { [] },
  }
}
