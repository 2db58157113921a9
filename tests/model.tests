// A slow model that works on the text of definitions and sequences. It calls none of the library's
// code, and finds the bottom strand's sites by turning the whole molecule over.

import /src/catalog { Definition }
import /src/dna { Dna, Topology }
import /src/gel { Gel }

// The letters are in lower case.
pub data Design { letters: Text, topology: Topology }

pub fn Design.dna(self) -> Dna { Dna.new(@letters, @topology) }

// Returns the same molecule, written from its other strand.
pub fn Design.turned(self) -> Design { Design { ..self, letters: other_strand(@letters) } }

// Returns the same ring, written from another position. A straight molecule has only one start.
pub fn Design.rotated(self, distance: Size) -> Design {
  shift = if @topology is :circular { distance % @letters.size } else { 0 }
  Design { ..self, letters: @letters[shift..] + @letters[..shift] }
}

pub fn other_strand(letters: Str) -> Text {
  var turned = ""
  for letter in reverse letters.bytes {
    turned.push("tgca"["acgt".find(letter) else panic("not a base")])
  }

  turned
}

pub table codes_for(base: u8) -> Str {
  'a'  => "arwmdhvn"
  'c'  => "cysmbhvn"
  'g'  => "grskbdvn"
  else => "tywkbdhn"
}

fn site_starts(pattern: Str, design: Design) -> List<Int> {
  Design { letters, topology } = design
  if pattern.size > letters.size { return [] }

  text = if topology is :circular { letters + letters[..pattern.size - 1] } else { copy letters }
  var starts = List<Int>()
  for start in 0..=text.size - pattern.size {
    if List
        .filled_by(pattern.size, at => codes_for(text[start + at]).has(pattern[at]))
        .all(fits => fits) {
      starts.push(start)
    }
  }

  starts
}

fn wrapped(position: Int, size: Int) -> Int { (position % size + size) % size }

// Returns each cut as its positions on the top and bottom strands.
pub fn model_cuts(enzyme: Definition, design: Design) -> List<(Int, Int)> {
  size = design.letters.size
  var cuts = List<(Int, Int)>()
  for start in site_starts(enzyme.pattern, design) {
    cuts.push((start + enzyme.top_offset, start + enzyme.bottom_offset))
  }

  for start in site_starts(enzyme.pattern, design.turned()) {
    cuts.push((size - (start + enzyme.bottom_offset), size - (start + enzyme.top_offset)))
  }

  if design.topology is :circular {
    cuts = cuts.map(((top, bottom)) => (wrapped(top, size), wrapped(bottom, size)))
  } else {
    cuts.retain(((top, bottom)) => min(top, bottom) > 0 and max(top, bottom) < size)
  }

  Set.of(cuts).keys().sorted()
}

// Walks along the top strand a base at a time, and returns the fragments' lengths in rising order.
pub fn model_lengths(enzymes: [Definition], design: Design) -> List<Int> {
  breaks = enzymes.flat_map(enzyme => model_cuts(enzyme, design).map(cut => cut.0))
  var lengths = List<Int>(), run = 0
  for position in 0..design.letters.size {
    if breaks.has(position) {
      lengths.push(run)
      run = 0
    }

    run += 1
  }

  if design.topology is :circular and not lengths.is_empty() {
    lengths[0] += run
  } else {
    lengths.push(run)
  }

  lengths.sorted()
}

// Returns each length in a design that's long enough to see, and how far it is from the nearest, of
// any length, in either strand of the other.
pub fn model_distances(
  pair: [Definition],
  ours: Design,
  theirs: Design,
  shortest: Int,
) -> List<(Int, Int)> {
  others = model_lengths(pair, theirs) + model_lengths(pair, theirs.turned())
  model_lengths(pair, ours)
    .filter(length => length >= shortest)
    .map(length => (length, others.map(other => (length - other).abs()).sorted()[0]))
}

// Returns the smaller of the gaps of a design's two strands.
fn model_gap(pair: [Definition], ours: Design, theirs: Design, shortest: Int) -> Int {
  gaps = [ours, ours.turned()].map(
    strand => model_distances(pair, strand, theirs, shortest).map(entry => entry.1).max() else 0
  )
  min(gaps[0], gaps[1])
}

// Lists every pair that would do, with the best one first, as (leaves a ring uncut, -gap, i, j).
pub fn model_ranking(
  enzymes: [Definition],
  first: Design,
  second: Design,
  resolution: Int,
  shortest: Int,
) -> List<(Bool, Int, Int, Int)> {
  var ranking = List<(Bool, Int, Int, Int)>()
  for i in 0..enzymes.size {
    for j in i + 1..enzymes.size {
      pair = [enzymes[i], enzymes[j]]
      gap = max(model_gap(pair, first, second, shortest), model_gap(pair, second, first, shortest))
      is_uncut = [first, second].any(
        design => design.topology is :circular
          and pair.all(enzyme => model_cuts(enzyme, design).is_empty())
      )
      if gap >= resolution { ranking.push((is_uncut, -gap, i, j)) }
    }
  }

  ranking.sorted()
}

// Returns each length on a design's top strand that stands clear of the other design, and its
// margin.
pub fn model_clear(mix: [Definition], ours: Design, theirs: Design, gel: Gel) -> List<(Int, Int)> {
  others = model_lengths(mix, theirs) + model_lengths(mix, theirs.turned())
  model_lengths(mix, ours).filter_map(length => {
    spreads = others.map(other => (length - other).abs() * 100 / max(length, other))
    is_clear = gel.shortest <= length <= gel.longest
      and others.all(other => (length - other).abs() >= gel.resolution)
      and spreads.all(spread => spread >= gel.percentage)
    if is_clear { (length, spreads.sorted()[0]) } else { none }
  })
}

fn model_margin(mix: [Definition], intended: Design, mistake: Design, gel: Gel) -> Int {
  designs = [(intended, mistake), (mistake, intended)].map(((ours, theirs)) => {
    strands = [ours, ours.turned()].map(
      strand => model_clear(mix, strand, theirs, gel).map(entry => entry.1).max() else 0
    )
    min(strands[0], strands[1])
  })

  max(designs[0], designs[1])
}

// Counts the different visible lengths on a design's top strand.
pub fn model_bands(mix: [Definition], design: Design, gel: Gel) -> Int {
  Set.of(model_lengths(mix, design).filter(length => gel.shortest <= length <= gel.longest)).size
}

// Says whether either strand of a design has no visible piece.
pub fn model_is_blank(mix: [Definition], design: Design, gel: Gel) -> Bool {
  [design, design.turned()].any(strand => model_bands(mix, strand, gel) == 0)
}

pub data ModelDigest { mix: List<Definition>, margins: List<Int>, margin: Int, is_uncut: Bool }

// Lists every digest that catches anything and isn't crowded, with the best one first.
pub fn model_screen(
  enzymes: [Definition],
  intended: Design,
  mistakes: [Design],
  gel: Gel,
  band_limit: Int?,
) -> List<ModelDigest> {
  designs = mistakes + [intended]
  cutting = enzymes.filter(enzyme => designs.any(design => model_cuts(enzyme, design).size > 0))
  var mixes: List<List<Definition>> = cutting.map(enzyme => [enzyme])
  for at, first in cutting {
    for second in cutting[at + 1..] { mixes.push([first, second]) }
  }

  if band_limit is some(limit) {
    spellings = designs + designs.map(design => design.turned())
    mixes.retain(mix => spellings.all(design => model_bands(mix, design, gel) <= limit))
  }

  digests = mixes.filter_map(mix => {
    margins = mistakes.map(mistake => model_margin(mix, intended, mistake, gel))
    is_uncut = designs.any(
      design => design.topology is :circular
        and mix.all(enzyme => model_cuts(enzyme, design).is_empty())
    )
    ModelDigest { mix, margins, margin: try margins.filter(margin => margin > 0).min(), is_uncut }
  })

  // The sort is stable, so ties keep one enzyme before two, and then the catalog's order.
  digests.sorted_by(
    each => (-each.margins.count(margin => margin > 0), each.is_uncut, -each.margin)
  )
}
