// A slow model that works on the text of definitions and sequences. It calls none of the library's
// code, and finds the bottom strand's sites by turning the whole molecule over.

import /src/catalog { Definition }
import /src/dna { Dna, Topology }

// The letters are in lower case.
pub data Design { letters: Text, topology: Topology }

pub fn Design.dna(self) -> Dna { Dna.new(@letters, @topology) }

// Returns the same molecule, written from its other strand.
pub fn Design.turned(self) -> Design { Design { ..self, letters: other_strand(@letters) } }

// Returns the same ring, written from another position. A straight molecule has only one start.
pub fn Design.rotated(self, turn: Size) -> Design {
  shift = if @topology is :circular { turn % @letters.size } else { 0 }
  Design { ..self, letters: @letters[shift..] + @letters[..shift] }
}

pub fn other_strand(letters: Str) -> Text {
  var turned = ""
  for letter in reverse letters.bytes {
    turned.push("tgca"["acgt".find(letter) else panic("not a base")])
  }

  turned
}

pub table codes_for(base: u8) -> Str {
  'a'  => "arwmdhvn"
  'c'  => "cysmbhvn"
  'g'  => "grskbdvn"
  else => "tywkbdhn"
}

fn site_starts(pattern: Str, design: Design) -> List<Int> {
  Design { letters, topology } = design
  if pattern.size > letters.size { return [] }

  text = if topology is :circular { letters + letters[..pattern.size - 1] } else { copy letters }
  var starts = List<Int>()
  for start in 0..=text.size - pattern.size {
    if List
        .filled_by(pattern.size, at => codes_for(text[start + at]).has(pattern[at]))
        .all(fits => fits) {
      starts.push(start)
    }
  }

  starts
}

fn wrapped(position: Int, size: Int) -> Int { (position % size + size) % size }

// Returns each cut as its positions on the top and bottom strands.
pub fn model_cuts(enzyme: Definition, design: Design) -> List<(Int, Int)> {
  size = design.letters.size
  var cuts = List<(Int, Int)>()
  for start in site_starts(enzyme.pattern, design) {
    cuts.push((start + enzyme.top_offset, start + enzyme.bottom_offset))
  }

  for start in site_starts(enzyme.pattern, design.turned()) {
    cuts.push((size - (start + enzyme.bottom_offset), size - (start + enzyme.top_offset)))
  }

  if design.topology is :circular {
    cuts = cuts.map(((top, bottom)) => (wrapped(top, size), wrapped(bottom, size)))
  } else {
    cuts.retain(((top, bottom)) => min(top, bottom) > 0 and max(top, bottom) < size)
  }

  Set.of(cuts).keys().sorted()
}

// Walks along the top strand a base at a time, and returns the fragments' lengths in rising order.
pub fn model_lengths(enzymes: [Definition], design: Design) -> List<Int> {
  breaks = enzymes.flat_map(enzyme => model_cuts(enzyme, design).map(cut => cut.0))
  var lengths = List<Int>(), run = 0
  for position in 0..design.letters.size {
    if breaks.has(position) {
      lengths.push(run)
      run = 0
    }

    run += 1
  }

  if design.topology is :circular and not lengths.is_empty() {
    lengths[0] += run
  } else {
    lengths.push(run)
  }

  lengths.sorted()
}

// Returns each length in a design that's long enough to see, and how far it is from the nearest, of
// any length, in either strand of the other.
pub fn model_distances(
  pair: [Definition],
  ours: Design,
  theirs: Design,
  shortest: Int,
) -> List<(Int, Int)> {
  others = model_lengths(pair, theirs) + model_lengths(pair, theirs.turned())
  model_lengths(pair, ours)
    .filter(length => length >= shortest)
    .map(length => (length, others.map(other => (length - other).abs()).sorted()[0]))
}

// Returns the smaller of the gaps of a design's two strands.
fn model_gap(pair: [Definition], ours: Design, theirs: Design, shortest: Int) -> Int {
  gaps = [ours, ours.turned()].map(
    strand => model_distances(pair, strand, theirs, shortest).map(entry => entry.1).max() else 0
  )
  min(gaps[0], gaps[1])
}

// Lists every pair that would do, with the best one first, as (leaves a ring uncut, -gap, i, j).
pub fn model_ranking(
  enzymes: [Definition],
  first: Design,
  second: Design,
  resolution: Int,
  shortest: Int,
) -> List<(Bool, Int, Int, Int)> {
  var ranking = List<(Bool, Int, Int, Int)>()
  for i in 0..enzymes.size {
    for j in i + 1..enzymes.size {
      pair = [enzymes[i], enzymes[j]]
      gap = max(model_gap(pair, first, second, shortest), model_gap(pair, second, first, shortest))
      is_uncut = [first, second].any(
        design => design.topology is :circular
          and pair.all(enzyme => model_cuts(enzyme, design).is_empty())
      )
      if gap >= resolution { ranking.push((is_uncut, -gap, i, j)) }
    }
  }

  ranking.sorted()
}
