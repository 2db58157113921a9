// Ranks every enzyme and every pair by how well it tells a design from all its likely mistakes.

import /spec/blank { lane_is_blank }
import /spec/catching { pieces_stand_clear }
import /spec/shortlist { Screen, best_are_first, lists_fragments, narrowest }
import ./dna { Dna }
import ./enzyme { Enzyme }
import ./gel { Gel }
import ./run { Run, run_is_crowded }
import ./standing { Standing, are_all_before, places, sorted_are_ranked }
import ./suggestion { BandLimit, Suggestion, SuggestionCount }
import ./survey { Survey, idle_cuts_nothing }

// Returns the best digests that catch anything and aren't crowded, with the best one first.
pub fn suggest(
  enzymes: [Enzyme],
  intended: Dna,
  mistakes: [Dna],
  gel: Gel,
  count: SuggestionCount,
  band_limit: BandLimit?,
) -> List<Suggestion> {
  spec question = Screen { enzymes, intended, mistakes, gel, band_limit }

  claim question.has_answer(result, count)

  surveys = enzymes.map(enzyme => Survey.of(enzyme, intended, mistakes))
  prove asked(surveys, intended, mistakes, gel, band_limit) == question
  var standings = standings_of(surveys, intended, mistakes, gel, band_limit)
  spec unsorted = standings
  standings.sort_by(standing => standing.key())
  proof sorted_are_ranked(question, unsorted, standings)

  // Keeping every digest's lanes would take far more memory than running the best ones again.
  var found = List<Suggestion>()
  for standing in standings.first_items(count) {
    found.push(describe(standing, surveys, intended, mistakes, gel))
  }

  proof best_are_first(question, places(standings), found, count)
  found
}

spec fn asked(
  surveys: [Survey],
  intended: Dna,
  mistakes: [Dna],
  gel: Gel,
  band_limit: BandLimit?,
) -> Screen {
  Screen { enzymes: surveys.map(survey => survey.enzyme), intended, mistakes, gel, band_limit }
}

// Lists the digests that catch anything and aren't crowded, in the catalog's order.
fn standings_of(
  surveys: [Survey],
  intended: Dna,
  mistakes: [Dna],
  gel: Gel,
  band_limit: BandLimit?,
) -> List<Standing> {
  proved require every survey in surveys { survey.covers(intended, mistakes) }
  spec question = asked(surveys, intended, mistakes, gel, band_limit)
  claim are_all_before(question, result, surveys.size, 0)

  var standings = List<Standing>()
  for i in 0..surveys.size {
    for j in i..surveys.size {
      invariant are_all_before(question, standings, i, j)

      if standing_of(i, j, surveys, intended, mistakes, gel, band_limit) is some(standing) {
        standings.push(standing)
      }
    }
  }

  standings
}

// Returns none if the digest isn't tried, catches nothing or is crowded.
fn standing_of(
  i: Size,
  j: Size,
  surveys: [Survey],
  intended: Dna,
  mistakes: [Dna],
  gel: Gel,
  band_limit: BandLimit?,
) -> Standing? {
  require i <= j < surveys.size
  proved require every survey in surveys { survey.covers(intended, mistakes) }
  spec question = asked(surveys, intended, mistakes, gel, band_limit)
  claim (result is not none) == question.is_eligible(i, j)
  claim if result is some(standing) { standing.place() == question.place_of(i, j) }

  (a, b) = (surveys[i], surveys[j])
  proof idle_cuts_nothing(a, question)
  proof idle_cuts_nothing(b, question)
  if a.is_idle() or b.is_idle() { return none }

  run = Run.of(a, b, intended, mistakes, gel)
  prove question.pair(i, j) == [a.enzyme, b.enzyme]
  prove question.margins([a.enzyme, b.enzyme]) == run.margins
  prove question.leaves_any_uncut([a.enzyme, b.enzyme]) == run.leaves_ring_uncut()
  caught = run.margins.filter(margin => margin > 0)
  prove caught.size == run.margins.count(margin => margin > 0)
  prove caught.size == question.margins([a.enzyme, b.enzyme]).count(margin => margin > 0)
  margin = try caught.min()
  prove margin == narrowest(question.margins([a.enzyme, b.enzyme]))
  proof run_is_crowded(run, [a.enzyme, b.enzyme], question)
  if band_limit is some(limit) and run.is_crowded(gel, limit) { return none }

  Standing { caught: caught.size, leaves_ring_uncut: run.leaves_ring_uncut(), margin, i, j }
}

fn describe(
  standing: Standing,
  surveys: [Survey],
  intended: Dna,
  mistakes: [Dna],
  gel: Gel,
) -> Suggestion {
  require standing.i <= standing.j < surveys.size
  proved require every survey in surveys { survey.covers(intended, mistakes) }
  claim every band_limit: BandLimit? {
    asked(surveys, intended, mistakes, gel, band_limit).describes(result, standing.place())
  }

  (a, b) = (surveys[standing.i], surveys[standing.j])
  run = Run.of(a, b, intended, mistakes, gel)
  verdicts = List.filled_by(mistakes.size, at => run.verdict(at, gel))
  prove every at in 0..mistakes.size {
    lists_fragments(
      verdicts[at],
      run.intended.fragments,
      [a.enzyme, b.enzyme],
      intended,
      mistakes[at],
      gel,
    )
  } by {
    pieces_stand_clear(run.intended, [a.enzyme, b.enzyme], intended, gel, gel.percentage)
    pieces_stand_clear(run.mistakes[at], [a.enzyme, b.enzyme], mistakes[at], gel, gel.percentage)
  }

  proof lane_is_blank(run.intended, [a.enzyme, b.enzyme], intended, gel)
  Suggestion {
    enzymes: if standing.i == standing.j {
      [a.enzyme.name]
    } else {
      [a.enzyme.name, b.enzyme.name]
    },
    margin: standing.margin,
    leaves_ring_uncut: standing.leaves_ring_uncut,
    leaves_blank_lane: gel.is_blank(run.intended),
    fragments: run.intended.fragments,
    verdicts,
  }
}
