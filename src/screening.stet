// Ranks every enzyme and every pair by how well it tells a design from all its likely mistakes.

import /spec/blank { lane_is_blank }
import /spec/catching { pieces_stand_clear }
import /spec/shortlist { Screen, best_are_first, lists_fragments }
import ./dna { Dna }
import ./enzyme { Enzyme }
import ./gel { Gel }
import ./run { Run, run_is_crowded, run_is_scored }
import ./standing { Standing, are_all_before, places, sorted_are_ranked }
import ./suggestion { BandLimit, Suggestion, SuggestionCount }
import ./survey { Survey, idle_cuts_nothing }

// Returns the best digests that catch anything and aren't crowded, with the best one first.
pub fn suggest(
  enzymes: [Enzyme],
  intended: Dna,
  mistakes: [Dna],
  gel: Gel,
  count: SuggestionCount,
  band_limit: BandLimit?,
) -> List<Suggestion> {
  spec question = Screen { enzymes, intended, mistakes, gel, band_limit }

  claim question.has_answer(result, count)

  search = Search.new(enzymes, intended, mistakes, gel, band_limit)
  var standings = search.standings()
  spec unsorted = standings
  standings.sort_by(standing => standing.key())
  proof sorted_are_ranked(question, unsorted, standings)

  // Keeping every digest's lanes would take far more memory than running the best ones again.
  var found = List<Suggestion>()
  for standing in standings.first_items(count) { found.push(search.describe(standing)) }

  proof best_are_first(question, places(standings), found, count)
  found
}

// What a screen is asked, with a survey in place of each of the catalog's enzymes.
type Search {
  surveys: List<Survey>,
  intended: read Dna,
  mistakes: [Dna],
  gel: Gel,
  band_limit: BandLimit?,
}
  claim every survey in @surveys { survey.covers(@intended, @mistakes) }

fn Search.new(
  enzymes: [Enzyme],
  intended: Dna,
  mistakes: [Dna],
  gel: Gel,
  band_limit: BandLimit?,
) -> Search {
  claim result.question() == Screen { enzymes, intended, mistakes, gel, band_limit }

  surveys = enzymes.map(enzyme => Survey.of(enzyme, intended, mistakes))
  Search { surveys, intended, mistakes, gel, band_limit }
}

spec fn Search.question(self) -> Screen {
  Screen {
    enzymes: @surveys.map(survey => survey.enzyme),
    intended: @intended,
    mistakes: @mistakes,
    gel: @gel,
    band_limit: @band_limit,
  }
}

// Lists the digests that catch anything and aren't crowded, in the catalog's order.
fn Search.standings(self) -> List<Standing> {
  claim are_all_before(@question(), result, @surveys.size, 0)

  var standings = List<Standing>()
  for i in 0..@surveys.size {
    for j in i..@surveys.size {
      invariant are_all_before(@question(), standings, i, j)

      if @standing(i, j) is some(standing) { standings.push(standing) }
    }
  }

  standings
}

// Returns none if the digest isn't tried, catches nothing or is crowded.
fn Search.standing(self, i: Size, j: Size) -> Standing? {
  require i <= j < @surveys.size
  claim (result is not none) == @question().is_eligible(i, j)
  claim if result is some(standing) { standing.place() == @question().place_of(i, j) }

  if @is_idle(i) or @is_idle(j) { return none }

  run = @run(i, j)
  proof run_is_scored(run, @question().pair(i, j), @question())
  proof run_is_crowded(run, @question().pair(i, j), @question())
  caught = run.caught_margins()
  margin = try caught.min()
  if @band_limit is some(limit) and run.is_crowded(@gel, limit) { return none }

  Standing { caught: caught.size, leaves_ring_uncut: run.leaves_ring_uncut(), margin, i, j }
}

// Says whether an enzyme cuts none of the designs.
fn Search.is_idle(self, at: Size) -> Bool {
  require at < @surveys.size
  claim result == not @question().cuts_any(@question().pair(at, at))

  proof idle_cuts_nothing(@surveys[at], @question())
  @surveys[at].is_idle()
}

fn Search.run(self, i: Size, j: Size) -> Run {
  require i <= j < @surveys.size
  claim result.shows(@question().pair(i, j), @intended, @mistakes, @gel)

  Run.of(@surveys[i], @surveys[j], @intended, @mistakes, @gel)
}

fn Search.describe(self, standing: Standing) -> Suggestion {
  require standing.i <= standing.j < @surveys.size
  spec pair = @question().pair(standing.i, standing.j)
  claim @question().describes(result, standing.place())

  (a, b) = (@surveys[standing.i].enzyme, @surveys[standing.j].enzyme)
  run = @run(standing.i, standing.j)
  verdicts = List.filled_by(@mistakes.size, at => run.verdict(at, @gel))
  prove every at in 0..@mistakes.size {
    lists_fragments(verdicts[at], run.intended.fragments, pair, @intended, @mistakes[at], @gel)
  } by {
    pieces_stand_clear(run.intended, pair, @intended, @gel, @gel.percentage)
    pieces_stand_clear(run.mistakes[at], pair, @mistakes[at], @gel, @gel.percentage)
  }

  proof lane_is_blank(run.intended, pair, @intended, @gel)
  Suggestion {
    enzymes: if standing.i == standing.j { [a.name] } else { [a.name, b.name] },
    margin: standing.margin,
    leaves_ring_uncut: standing.leaves_ring_uncut,
    leaves_blank_lane: @gel.is_blank(run.intended),
    fragments: run.intended.fragments,
    verdicts,
  }
}
