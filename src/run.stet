// Runs one digest of all of a screen's designs on the gel.

import /spec/catching { lanes_have_margin, margin_of }
import /spec/crowding { crowds, lane_is_crowded }
import /spec/pieces { lane_shows_pair }
import /spec/shortlist { Screen, narrowest }
import ./dna { Dna }
import ./enzyme { Enzyme }
import ./gel { Gel }
import ./lane { Lane }
import ./margin { clear_fragments, mistake_margin }
import ./suggestion { BandLimit, Verdict }
import ./survey { Survey }

// One digest of all the designs on the gel, with each mistake's margin.
pub data Run { intended: Lane, mistakes: List<Lane>, margins: List<Size> }

pub fn Run.of(a: Survey, b: Survey, intended: Dna, mistakes: [Dna], gel: Gel) -> Run {
  proved require a.covers(intended, mistakes), b.covers(intended, mistakes)
  spec pair = [a.enzyme, b.enzyme]
  claim result.shows(pair, intended, mistakes, gel)

  ours = Lane.new(intended, a.intended + b.intended)
  proof lane_shows_pair(ours, a.intended + b.intended, a.enzyme, b.enzyme, intended)
  var lanes = List<Lane>(), margins = List<Size>()
  for at, mistake in mistakes {
    invariant every done in 0..at {
      lanes[done].shows(pair, mistakes[done])
        and margins[done] == margin_of(pair, intended, mistakes[done], gel)
    }

    lane = Lane.new(mistake, a.mistakes[at] + b.mistakes[at])
    proof lane_shows_pair(lane, a.mistakes[at] + b.mistakes[at], a.enzyme, b.enzyme, mistake)
    proof lanes_have_margin(ours, lane, pair, intended, mistake, gel)
    margins.push(mistake_margin(ours, lane, gel))
    lanes.push(lane)
  }

  Run { intended: ours, mistakes: lanes, margins }
}

pub spec fn Run.shows(self, pair: [Enzyme], intended: Dna, mistakes: [Dna], gel: Gel) -> Bool {
  @intended.shows(pair, intended)
    and @mistakes.size == mistakes.size
    and @margins.size == mistakes.size
    and every at in 0..mistakes.size {
      @mistakes[at].shows(pair, mistakes[at])
        and @margins[at] == margin_of(pair, intended, mistakes[at], gel)
    }
}

// Returns the margins of the mistakes that are caught.
pub fn Run.caught_margins(self) -> List<Size> { @margins.filter(margin => margin > 0) }

pub fn Run.leaves_ring_uncut(self) -> Bool {
  @intended.is_uncut_ring or @mistakes.any(lane => lane.is_uncut_ring)
}

pub fn Run.is_crowded(self, gel: Gel, limit: BandLimit) -> Bool {
  gel.band_count(@intended) > limit or @mistakes.any(lane => gel.band_count(lane) > limit)
}

// What a run measures is what the ranking's rules say of its digest.
pub proof fn run_is_scored(run: Run, pair: [Enzyme], question: Screen) {
  require run.shows(pair, question.intended, question.mistakes, question.gel)

  spec margins = question.margins(pair)
  claim run.caught_margins().size == margins.count(margin => margin > 0)
  claim if run.caught_margins().min() is some(least) { least == narrowest(margins) }
  claim run.leaves_ring_uncut() == question.leaves_any_uncut(pair)

  prove margins == run.margins
}

pub proof fn run_is_crowded(run: Run, pair: [Enzyme], question: Screen) {
  require run.shows(pair, question.intended, question.mistakes, question.gel)
  claim question.is_crowded(pair)
    == (question.band_limit is some(limit) and run.is_crowded(question.gel, limit))

  limit = question.band_limit else return
  lane_is_crowded(run.intended, pair, question.intended, question.gel, limit)

  // Each mistake is counted alone.
  prove every at in 0..run.mistakes.size {
    (question.gel.band_count(run.mistakes[at]) > limit)
      == crowds(pair, question.mistakes[at], question.gel, limit)
  } by {
    // Its lane shows its cuts, as the intended design's does.
    lane_is_crowded(run.mistakes[at], pair, question.mistakes[at], question.gel, limit)
  }
}

pub fn Run.verdict(self, at: Size, gel: Gel) -> Verdict {
  require at < @mistakes.size, at < @margins.size

  (lane, margin) = (@mistakes[at], @margins[at])

  // A missed mistake may still have a top-strand piece that stands clear.
  Verdict {
    margin,
    fragments: lane.fragments,
    distinguishable: if margin > 0 { clear_fragments(lane, @intended, gel) } else { [] },
    intended_distinguishable: if margin > 0 { clear_fragments(@intended, lane, gel) } else { [] },
  }
}
