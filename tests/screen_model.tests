// Screens generated designs, and compares the answers with the slow model's and with each other.

import random
import /restriction { digest, screen }
import /src/catalog { Catalog, Definition }
import /src/gel { Gel }
import /src/suggestion { BandLimit, Suggestion }
import ./helpers { sorted_lengths }
import ./lab { Lab }
import ./model { Design, model_bands, model_clear, model_is_blank, model_lengths, model_screen }
import ./samples { SampleDna, SampleEnzyme, definitions_of }

// No request has more than six enzymes, which make six digests alone and 15 in pairs.
const every_digest = 21

// A screen's catalog, designs, gel and band limit.
data Request {
  enzymes: List<Definition>,
  intended: Design,
  mistakes: List<Design>,
  gel: Gel,
  band_limit: BandLimit? = none,
}

fn Request.answer(self, count: Int) -> List<Suggestion> {
  screen(
    Catalog.new(@enzymes),
    @intended.dna(),
    @mistakes.map(each => each.dna()),
    @gel,
    count,
    @band_limit,
  )
}

fn Request.whole_ranking(self) -> List<Suggestion> { @answer(every_digest) }

// Returns a gel for designs of about `scale` bases. A coarse one seldom catches anything, so each
// number is usually near its finest.
fn draw_gel(seed: u32, scale: Int) -> Gel {
  var rng = random.new(seed)
  resolution = 1 + draw_small(edit rng, scale / 4)
  percentage = 1 + draw_small(edit rng, 99)
  shortest = 1 + draw_small(edit rng, scale)
  Gel {
    resolution,
    percentage,
    shortest,
    longest: shortest + 2 * scale - draw_small(edit rng, 2 * scale + 1),
  }
}

fn draw_small(edit rng: random.Rng, limit: Int) -> Int {
  is_any = rng.chance(0.2)
  rng.below(if is_any { limit } else { 1 + limit / 10 })
}

fn lab_request(seed: u32) -> Request {
  lab = Lab.new(seed)

  // Only two or three of a lab's enzymes tend to cut, so two with short patterns join them.
  common = [
    Definition { name: "Four", pattern: "gatc", top_offset: 0, bottom_offset: 4 },
    Definition { name: "Three", pattern: "cag", top_offset: 5, bottom_offset: 3 },
  ]

  Request {
    enzymes: lab.enzymes + common,
    intended: lab.intended,
    mistakes: lab.mistakes(),
    gel: draw_gel(seed, 200),
  }
}

data SampleRequest { enzymes: [SampleEnzyme; 4], designs: [SampleDna; 4], gel_seed: u32 }

fn SampleRequest.request(self) -> Request {
  Request {
    enzymes: definitions_of(@enzymes),
    intended: @designs[0].design(),
    mistakes: @designs[1..].map(sample => sample.design()),
    gel: draw_gel(@gel_seed, 30),
  }
}

type SmallCount = Int where 1 <= it <= every_digest + 1

fn expect_model_answer(request: Request, count: Int) {
  Request { enzymes, intended, mistakes, gel, band_limit } = request
  catalog = Catalog.new(enzymes)
  found = request.answer(count)
  ranking = model_screen(enzymes, intended, mistakes, gel, band_limit)
  expect found.size == min(count, ranking.size)
  for place, suggestion in found {
    expected = ranking[place]
    expect suggestion.enzymes == expected.mix.map(enzyme => enzyme.name)
    expect suggestion.margin == expected.margin
    expect suggestion.leaves_ring_uncut == expected.is_uncut
    expect suggestion.leaves_blank_lane == model_is_blank(expected.mix, intended, gel)
    expect suggestion.fragments == digest(catalog, intended.dna(), suggestion.enzymes).fragments
    expect suggestion.verdicts.map(verdict => Int(verdict.margin)) == expected.margins
    for at, verdict in suggestion.verdicts {
      expect verdict.fragments == digest(catalog, mistakes[at].dna(), suggestion.enzymes).fragments
      for (listed, ours, theirs) in [
        (verdict.distinguishable, mistakes[at], intended),
        (verdict.intended_distinguishable, intended, mistakes[at]),
      ] {
        clear = model_clear(expected.mix, ours, theirs, gel).map(entry => entry.0)
        expect sorted_lengths(listed) == if verdict.margin > 0 { clear } else { [] }
      }
    }
  }
}

test "the screen agrees with the model" (sample: SampleRequest, count: SmallCount) {
  expect_model_answer(sample.request(), count)
}

test "the screen of a lab's designs agrees with the model" (seed: u32, count: SmallCount) {
  expect_model_answer(lab_request(seed), count)
}

// A higher limit seldom crowds a design that's this small.
type SmallLimit = Int where 1 <= it <= 8

test "a screen with a band limit agrees with the model" (
  sample: SampleRequest,
  seed: u32,
  count: SmallCount,
  limit: SmallLimit,
) {
  expect_model_answer(Request { ..sample.request(), band_limit: limit }, count)
  expect_model_answer(Request { ..lab_request(seed), band_limit: limit }, count)
}

test "a band limit changes nothing in the suggestions that remain" (seed: u32, limit: SmallLimit) {
  request = lab_request(seed)
  remaining = Request { ..request, band_limit: limit }.whole_ranking()
  expect remaining
    == request.whole_ranking().filter(one => remaining.any(other => other.enzymes == one.enzymes))
  expect Request { ..request, band_limit: Int.max_value() }.whole_ranking()
    == request.whole_ranking()
}

fn has_uneven_strands(enzymes: [Definition], design: Design, gel: Gel) -> Bool {
  enzymes.any(
    enzyme => model_bands([enzyme], design, gel) != model_bands([enzyme], design.turned(), gel)
  )
}

test "a lab's screens have lists that a limit thins, and strands that differ in their bands" {
  var thinned = 0, uneven = 0
  for seed in 0..50 {
    request = lab_request(u32(seed))
    limited = Request { ..request, band_limit: 4 }
    if 0 < limited.whole_ranking().size < request.whole_ranking().size { thinned += 1 }

    Request { enzymes, intended, mistakes, gel, .. } = request
    if (mistakes + [intended]).any(design => has_uneven_strands(enzymes, design, gel)) {
      uneven += 1
    }
  }

  expect thinned >= 15 and uneven >= 10
}

test "a lab's screens have long lists, warnings, and mistakes that are caught and missed" {
  var long = 0, warned = 0, partial = 0, several = 0
  for seed in 0..50 {
    found = lab_request(u32(seed)).whole_ranking()
    if found.size >= 5 { long += 1 }
    if found.any(each => each.leaves_ring_uncut) { warned += 1 }
    if found.any(each => each.verdicts.any(verdict => verdict.margin == 0)) { partial += 1 }
    if found.any(each => each.verdicts.count(verdict => verdict.margin > 0) > 1) { several += 1 }
  }

  expect long >= 15 and warned >= 10 and partial >= 15 and several >= 15
}

// Returns the same molecule, from any start and either strand.
fn respelled(edit rng: random.Rng, design: Design) -> Design {
  rotated = design.rotated(rng.below(1_000))
  if rng.chance(0.5) { rotated.turned() } else { rotated }
}

fn expect_same_however_written(request: Request, seed: u32) {
  var rng = random.new(seed), order = List.filled_by(request.mistakes.size, at => at)
  rng.shuffle(edit order)
  intended = respelled(edit rng, request.intended)
  mistakes = order.map(at => respelled(edit rng, request.mistakes[at]))
  before = request.whole_ranking()
  after = Request { ..request, intended, mistakes }.whole_ranking()
  expect after.size == before.size
  for place, one in before {
    other = after[place]
    expect other.enzymes == one.enzymes and other.margin == one.margin
    expect other.leaves_ring_uncut == one.leaves_ring_uncut
    expect other.leaves_blank_lane == one.leaves_blank_lane
    expect other.verdicts.map(verdict => verdict.margin) == order.map(at => one.verdicts[at].margin)
  }
}

test "the mistakes' order, and each design's start and strand, change no suggestion" (
  sample: SampleRequest,
  seed: u32,
) {
  expect_same_however_written(sample.request(), seed)
  expect_same_however_written(lab_request(seed), sample.gel_seed)
}

test "how the designs are written doesn't change which digests are crowded" (
  sample: SampleRequest,
  seed: u32,
  limit: SmallLimit,
) {
  expect_same_however_written(Request { ..sample.request(), band_limit: limit }, seed)
  expect_same_however_written(Request { ..lab_request(seed), band_limit: limit }, sample.gel_seed)
}

// Returns a lab's screen on a gel that only just shows the longest or the shortest piece that one
// enzyme leaves on one strand of the intended design. Other gels seldom leave just one strand
// blank.
fn borderline_request(seed: u32) -> Request {
  var rng = random.new(seed)
  request = lab_request(seed)
  enzyme = request.enzymes[rng.below(request.enzymes.size)]
  pieces = model_lengths([enzyme], respelled(edit rng, request.intended))
  (shortest, longest) = if rng.chance(0.5) {
    (1, pieces[0])
  } else {
    (pieces[pieces.size - 1], Int.max_value())
  }

  Request { ..request, gel: Gel { resolution: 1, percentage: 1, shortest, longest } }
}

test "a blank lane is marked as the model marks it, however the designs are written" (seed: u32) {
  expect_model_answer(borderline_request(seed), every_digest)
  expect_same_however_written(borderline_request(seed), seed)
}

test "borderline screens leave neither strand blank, only the top, only the bottom, and both" {
  var kinds = Map<(Bool, Bool), Int>()
  for seed in 0..100 {
    request = borderline_request(u32(seed))
    for suggestion in request.whole_ranking() {
      mix = request.enzymes.filter(enzyme => suggestion.enzymes.has(enzyme.name))
      top = model_bands(mix, request.intended, request.gel)
      bottom = model_bands(mix, request.intended.turned(), request.gel)
      kinds.increment((top == 0, bottom == 0))
    }
  }

  expect kinds.size == 4 and kinds.values().all(count => count >= 5)
}

test "no digest tells a design from itself, even on the finest gel" (
  sample: SampleRequest,
  seed: u32,
) {
  var rng = random.new(seed)
  gel = Gel { resolution: 1, percentage: 1, shortest: 1, longest: Int.max_value() }
  for request in [sample.request(), lab_request(seed)] {
    same = respelled(edit rng, request.intended)
    expect Request { ..request, mistakes: [same], gel }.whole_ranking() == []
  }
}
