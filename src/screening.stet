// Ranks every enzyme and every pair by how well it tells a design from all its likely mistakes.

import /spec/blank { lane_is_blank }
import /spec/catching { lanes_have_margin, margin_of, pieces_stand_clear }
import /spec/crowding { crowds, lane_is_crowded }
import /spec/pieces { lane_shows_pair }
import /spec/shortlist { Place, Screen, best_are_first, lists_fragments, narrowest }
import ./digestion { is_cut }
import ./dna { Dna }
import ./enzyme { Cut, Enzyme }
import ./fragments { Fragment }
import ./gel { Gel }
import ./lane { Lane }
import ./margin { clear_fragments, mistake_margin }

// The most suggestions that a screen should return.
pub type SuggestionCount = Int where it >= 1, "the count of suggestions has to be at least 1"

// The most bands that a suggestion may give any one design.
pub type BandLimit = Int where it >= 1, "the band limit has to be at least 1"

// What a digest shows of one mistake. All the fragments are the top strand's, in order of position.
pub data Verdict {
  // A percentage, which is 0 if the mistake is missed.
  margin: Size,
  // The mistake's fragments.
  fragments: List<Fragment>,
  // Those that stand clear of the intended design's pieces. A missed mistake has none.
  distinguishable: List<Fragment>,
  // The intended design's fragments that stand clear of this mistake's pieces, or none if it's
  // missed.
  intended_distinguishable: List<Fragment>,
}

// A digest that catches at least one mistake.
pub data Suggestion {
  // One name or two, in the catalog's order.
  enzymes: List<Text>,
  // The smallest margin among the mistakes that it catches.
  margin: Size,
  // True if it doesn't cut one of the rings, which then won't run as its length suggests.
  leaves_ring_uncut: Bool,
  // True if either strand of the intended design has no visible piece, so that a correct clone may
  // look like a failed prep.
  leaves_blank_lane: Bool,
  // The pieces of the intended design's top strand, in order of position.
  fragments: List<Fragment>,
  // One for each mistake, in the order given.
  verdicts: List<Verdict>,
}

// A screen needs at least one mistake.
pub data NoMistakes {}

NoMistakes is Shown {
  fn text(self) -> Text { "a screen needs at least one mistake" }
}

// Returns the best digests that catch anything and aren't crowded, with the best one first.
pub fn suggest(
  enzymes: [Enzyme],
  intended: Dna,
  mistakes: [Dna],
  gel: Gel,
  count: SuggestionCount,
  band_limit: BandLimit?,
) -> List<Suggestion> {
  spec question = Screen { enzymes, intended, mistakes, gel, band_limit }

  claim question.has_answer(result, count)

  surveys = enzymes.map(enzyme => Survey.of(enzyme, intended, mistakes))
  prove asked(surveys, intended, mistakes, gel, band_limit) == question
  var standings = standings_of(surveys, intended, mistakes, gel, band_limit)
  spec unsorted = standings
  standings.sort_by(standing => standing.key())
  proof sorted_are_ranked(question, unsorted, standings)

  // Keeping every digest's lanes would take far more memory than running the best ones again.
  var found = List<Suggestion>()
  for standing in standings.first_items(count) {
    found.push(describe(standing, surveys, intended, mistakes, gel))
  }

  proof best_are_first(question, places(standings), found, count)
  found
}

spec fn asked(
  surveys: [Survey],
  intended: Dna,
  mistakes: [Dna],
  gel: Gel,
  band_limit: BandLimit?,
) -> Screen {
  Screen { enzymes: surveys.map(survey => survey.enzyme), intended, mistakes, gel, band_limit }
}

// Lists the digests that catch anything and aren't crowded, in the catalog's order.
fn standings_of(
  surveys: [Survey],
  intended: Dna,
  mistakes: [Dna],
  gel: Gel,
  band_limit: BandLimit?,
) -> List<Standing> {
  proved require every survey in surveys { survey.covers(intended, mistakes) }
  spec question = asked(surveys, intended, mistakes, gel, band_limit)
  claim are_all_before(question, result, surveys.size, 0)

  var standings = List<Standing>()
  for i in 0..surveys.size {
    for j in i..surveys.size {
      invariant are_all_before(question, standings, i, j)

      if standing_of(i, j, surveys, intended, mistakes, gel, band_limit) is some(standing) {
        standings.push(standing)
      }
    }
  }

  standings
}

// Says whether these are just the eligible digests that come before the one at `i` and `j`, once
// each.
spec fn are_all_before(question: Screen, standings: [Standing], i: Int, j: Int) -> Bool {
  (every standing in standings {
    question.is_earned(standing.place()) and (standing.i, standing.j) < (i, j)
  })
    and are_distinct(standings)
    and every a in 0..question.enzymes.size {
      every b in a..question.enzymes.size {
        if (a, b) < (i, j) and question.is_eligible(a, b) {
          any standing in standings { standing.i == a and standing.j == b }
        }
      }
    }
}

spec fn are_distinct(standings: [Standing]) -> Bool {
  every later in 0..standings.size {
    every earlier in 0..later {
      (standings[earlier].i, standings[earlier].j) != (standings[later].i, standings[later].j)
    }
  }
}

proof fn sorted_are_ranked(question: Screen, unsorted: [Standing], standings: [Standing]) {
  require are_all_before(question, unsorted, question.enzymes.size, 0)
  require is_permutation(standings, unsorted)
  require every later in 0..standings.size {
    every earlier in 0..later { standings[earlier].key() <= standings[later].key() }
  }

  claim question.is_ranking(places(standings))
  claim every standing in standings { question.is_earned(standing.place()) }

  prove are_distinct(standings)
}

// Returns none if the digest isn't tried, catches nothing or is crowded.
fn standing_of(
  i: Size,
  j: Size,
  surveys: [Survey],
  intended: Dna,
  mistakes: [Dna],
  gel: Gel,
  band_limit: BandLimit?,
) -> Standing? {
  require i <= j < surveys.size
  proved require every survey in surveys { survey.covers(intended, mistakes) }
  spec question = asked(surveys, intended, mistakes, gel, band_limit)
  claim (result is not none) == question.is_eligible(i, j)
  claim if result is some(standing) { standing.place() == question.place_of(i, j) }

  (a, b) = (surveys[i], surveys[j])
  proof idle_cuts_nothing(a, question)
  proof idle_cuts_nothing(b, question)
  if a.is_idle() or b.is_idle() { return none }

  run = Run.of(a, b, intended, mistakes, gel)
  prove question.pair(i, j) == [a.enzyme, b.enzyme]
  prove question.margins([a.enzyme, b.enzyme]) == run.margins
  prove question.leaves_any_uncut([a.enzyme, b.enzyme]) == run.leaves_ring_uncut()
  caught = run.margins.filter(margin => margin > 0)
  prove caught.size == run.margins.count(margin => margin > 0)
  prove caught.size == question.margins([a.enzyme, b.enzyme]).count(margin => margin > 0)
  margin = try caught.min()
  prove margin == narrowest(question.margins([a.enzyme, b.enzyme]))
  proof run_is_crowded(run, [a.enzyme, b.enzyme], question)
  if band_limit is some(limit) and run.is_crowded(gel, limit) { return none }

  Standing { caught: caught.size, leaves_ring_uncut: run.leaves_ring_uncut(), margin, i, j }
}

fn describe(
  standing: Standing,
  surveys: [Survey],
  intended: Dna,
  mistakes: [Dna],
  gel: Gel,
) -> Suggestion {
  require standing.i <= standing.j < surveys.size
  proved require every survey in surveys { survey.covers(intended, mistakes) }
  claim every band_limit: BandLimit? {
    asked(surveys, intended, mistakes, gel, band_limit).describes(result, standing.place())
  }

  (a, b) = (surveys[standing.i], surveys[standing.j])
  run = Run.of(a, b, intended, mistakes, gel)
  verdicts = List.filled_by(mistakes.size, at => run.verdict(at, gel))
  prove every at in 0..mistakes.size {
    lists_fragments(
      verdicts[at],
      run.intended.fragments,
      [a.enzyme, b.enzyme],
      intended,
      mistakes[at],
      gel,
    )
  } by {
    pieces_stand_clear(run.intended, [a.enzyme, b.enzyme], intended, gel, gel.percentage)
    pieces_stand_clear(run.mistakes[at], [a.enzyme, b.enzyme], mistakes[at], gel, gel.percentage)
  }

  proof lane_is_blank(run.intended, [a.enzyme, b.enzyme], intended, gel)
  Suggestion {
    enzymes: if standing.i == standing.j {
      [a.enzyme.name]
    } else {
      [a.enzyme.name, b.enzyme.name]
    },
    margin: standing.margin,
    leaves_ring_uncut: standing.leaves_ring_uncut,
    leaves_blank_lane: gel.is_blank(run.intended),
    fragments: run.intended.fragments,
    verdicts,
  }
}

// One enzyme's cuts in each design, so that it reads the designs only once.
data Survey { enzyme: Enzyme, intended: List<Cut>, mistakes: List<List<Cut>> }

fn Survey.of(enzyme: Enzyme, intended: Dna, mistakes: [Dna]) -> Survey {
  claim result.enzyme == enzyme and result.covers(intended, mistakes)

  Survey {
    enzyme,
    intended: enzyme.cuts(intended),
    mistakes: mistakes.map(mistake => enzyme.cuts(mistake)),
  }
}

spec fn Survey.covers(self, intended: Dna, mistakes: [Dna]) -> Bool {
  are_cuts(@intended, @enzyme, intended)
    and @mistakes.size == mistakes.size
    and every at in 0..mistakes.size { are_cuts(@mistakes[at], @enzyme, mistakes[at]) }
}

spec fn are_cuts(cuts: [Cut], enzyme: Enzyme, dna: Dna) -> Bool {
  every cut: Cut { cuts.has(cut) == enzyme.makes(dna, cut) }
}

fn Survey.is_idle(self) -> Bool {
  @intended.is_empty() and @mistakes.all(cuts => cuts.is_empty())
}

proof fn idle_cuts_nothing(survey: Survey, question: Screen) {
  require survey.covers(question.intended, question.mistakes)
  claim survey.is_idle() == not question.cuts_any([survey.enzyme, survey.enzyme])

  prove survey.intended.is_empty() == not is_cut([survey.enzyme, survey.enzyme], question.intended)
  prove every at in 0..survey.mistakes.size {
    survey.mistakes[at].is_empty()
      == not is_cut([survey.enzyme, survey.enzyme], question.mistakes[at])
  }
}

// How well the enzymes at `i` and `j` do. An enzyme alone is paired with itself, since a repeated
// cut changes no fragment.
data Standing { caught: Size, leaves_ring_uncut: Bool, margin: Size, i: Size, j: Size }

// The best digest has the least key.
fn Standing.key(self) -> (Int, Bool, Int, Bool, Int, Int) {
  (-@caught, @leaves_ring_uncut, -@margin, @i != @j, @i, @j)
}

spec fn Standing.place(self) -> Place {
  Place { caught: @caught, leaves_ring_uncut: @leaves_ring_uncut, margin: @margin, i: @i, j: @j }
}

spec fn places(standings: [Standing]) -> List<Place> { standings.map(standing => standing.place()) }

// One digest of all the designs on the gel, with each mistake's margin.
data Run { intended: Lane, mistakes: List<Lane>, margins: List<Size> }

fn Run.of(a: Survey, b: Survey, intended: Dna, mistakes: [Dna], gel: Gel) -> Run {
  proved require a.covers(intended, mistakes), b.covers(intended, mistakes)
  spec pair = [a.enzyme, b.enzyme]
  claim result.shows(pair, intended, mistakes, gel)

  ours = Lane.new(intended, a.intended + b.intended)
  proof lane_shows_pair(ours, a.intended + b.intended, a.enzyme, b.enzyme, intended)
  var lanes = List<Lane>(), margins = List<Size>()
  for at, mistake in mistakes {
    invariant every done in 0..at {
      lanes[done].shows(pair, mistakes[done])
        and margins[done] == margin_of(pair, intended, mistakes[done], gel)
    }

    lane = Lane.new(mistake, a.mistakes[at] + b.mistakes[at])
    proof lane_shows_pair(lane, a.mistakes[at] + b.mistakes[at], a.enzyme, b.enzyme, mistake)
    proof lanes_have_margin(ours, lane, pair, intended, mistake, gel)
    margins.push(mistake_margin(ours, lane, gel))
    lanes.push(lane)
  }

  Run { intended: ours, mistakes: lanes, margins }
}

spec fn Run.shows(self, pair: [Enzyme], intended: Dna, mistakes: [Dna], gel: Gel) -> Bool {
  @intended.shows(pair, intended)
    and @mistakes.size == mistakes.size
    and @margins.size == mistakes.size
    and every at in 0..mistakes.size {
      @mistakes[at].shows(pair, mistakes[at])
        and @margins[at] == margin_of(pair, intended, mistakes[at], gel)
    }
}

fn Run.leaves_ring_uncut(self) -> Bool {
  @intended.is_uncut_ring or @mistakes.any(lane => lane.is_uncut_ring)
}

fn Run.is_crowded(self, gel: Gel, limit: BandLimit) -> Bool {
  gel.band_count(@intended) > limit or @mistakes.any(lane => gel.band_count(lane) > limit)
}

proof fn run_is_crowded(run: Run, pair: [Enzyme], question: Screen) {
  require run.shows(pair, question.intended, question.mistakes, question.gel)
  claim question.is_crowded(pair)
    == (question.band_limit is some(limit) and run.is_crowded(question.gel, limit))

  limit = question.band_limit else return
  lane_is_crowded(run.intended, pair, question.intended, question.gel, limit)

  // Each mistake is counted alone.
  prove every at in 0..run.mistakes.size {
    (question.gel.band_count(run.mistakes[at]) > limit)
      == crowds(pair, question.mistakes[at], question.gel, limit)
  } by {
    // Its lane shows its cuts, as the intended design's does.
    lane_is_crowded(run.mistakes[at], pair, question.mistakes[at], question.gel, limit)
  }
}

fn Run.verdict(self, at: Size, gel: Gel) -> Verdict {
  require at < @mistakes.size, at < @margins.size

  (lane, margin) = (@mistakes[at], @margins[at])

  // A missed mistake may still have a top-strand piece that stands clear.
  Verdict {
    margin,
    fragments: lane.fragments,
    distinguishable: if margin > 0 { clear_fragments(lane, @intended, gel) } else { [] },
    intended_distinguishable: if margin > 0 { clear_fragments(@intended, lane, gel) } else { [] },
  }
}
