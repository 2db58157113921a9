// Small generated inputs, and a slow model that works on their text. The model calls none of the
// library's code, and finds the bottom strand's sites by turning the whole molecule over.

import /src/catalog { Catalog, Definition }
import /src/dna { Base, Dna, Topology }

// The patterns are short, so that short sequences have many sites.
type Letter = a | c | g | t | r | y | s | w | k | m | b | d | h | v | n
type Offset = i32 where -4 <= it <= 7

pub data SampleEnzyme {
  first: Letter,
  second: Letter?,
  third: Letter?,
  top: Offset,
  bottom: Offset,
}

pub data SampleDna { first: Base, rest: List<Base>, topology: Topology }

pub fn SampleEnzyme.pattern(self) -> Text {
  @first.name + (@second?.name else "") + (@third?.name else "")
}

pub fn SampleDna.letters(self) -> Text { @first.name + @rest.map(base => base.name).join("") }

pub fn SampleDna.dna(self) -> Dna { Dna.new(@letters(), @topology) }

pub fn names_of(enzymes: [SampleEnzyme]) -> List<Text> {
  List.filled_by(enzymes.size, at => "E{at}")
}

pub fn catalog_of(enzymes: [SampleEnzyme]) -> Catalog {
  var definitions = List<Definition>()
  for at, enzyme in enzymes {
    definitions.push(Definition {
      name: "E{at}",
      pattern: enzyme.pattern(),
      top_offset: enzyme.top,
      bottom_offset: enzyme.bottom,
    })
  }

  Catalog.new(definitions)
}

pub fn other_strand(letters: Str) -> Text {
  var turned = ""
  for letter in reverse letters.bytes {
    turned.push("tgca"["acgt".find(letter) else panic("not a base")])
  }

  turned
}

table codes_for(base: u8) -> Str {
  'a'  => "arwmdhvn"
  'c'  => "cysmbhvn"
  'g'  => "grskbdvn"
  else => "tywkbdhn"
}

fn site_starts(pattern: Str, letters: Str, topology: Topology) -> List<Int> {
  if pattern.size > letters.size { return [] }

  text = if topology is :circular { letters + letters[..pattern.size - 1] } else { copy letters }
  var starts = List<Int>()
  for start in 0..=text.size - pattern.size {
    if List
        .filled_by(pattern.size, at => codes_for(text[start + at]).has(pattern[at]))
        .all(fits => fits) {
      starts.push(start)
    }
  }

  starts
}

// Returns each cut as its positions on the top and bottom strands.
pub fn model_cuts(enzyme: SampleEnzyme, letters: Str, topology: Topology) -> List<(Int, Int)> {
  size = letters.size
  var cuts = List<(Int, Int)>()
  for start in site_starts(enzyme.pattern(), letters, topology) {
    cuts.push((start + enzyme.top, start + enzyme.bottom))
  }

  for start in site_starts(enzyme.pattern(), other_strand(letters), topology) {
    cuts.push((size - (start + enzyme.bottom), size - (start + enzyme.top)))
  }

  if topology is :circular {
    cuts = cuts.map(((top, bottom)) => ((top + 20 * size) % size, (bottom + 20 * size) % size))
  } else {
    cuts.retain(((top, bottom)) => min(top, bottom) > 0 and max(top, bottom) < size)
  }

  Set.of(cuts).keys().sorted()
}

// Walks along the top strand a base at a time, and returns the fragments' lengths in rising order.
pub fn model_lengths(enzymes: [SampleEnzyme], letters: Str, topology: Topology) -> List<Int> {
  breaks = enzymes.flat_map(enzyme => model_cuts(enzyme, letters, topology).map(cut => cut.0))
  var lengths = List<Int>(), run = 0
  for position in 0..letters.size {
    if breaks.has(position) {
      lengths.push(run)
      run = 0
    }

    run += 1
  }

  if topology is :circular and not lengths.is_empty() {
    lengths[0] += run
  } else {
    lengths.push(run)
  }

  lengths.sorted()
}

// Returns each length in a design, and how far it is from the nearest in either strand of the
// other.
pub fn model_distances(
  pair: [SampleEnzyme],
  ours: SampleDna,
  theirs: SampleDna,
) -> List<(Int, Int)> {
  others = model_lengths(pair, theirs.letters(), theirs.topology)
    + model_lengths(pair, other_strand(theirs.letters()), theirs.topology)
  model_lengths(pair, ours.letters(), ours.topology)
    .map(length => (length, others.map(other => (length - other).abs()).sorted()[0]))
}

// Lists every pair that would do, with the best one first, as (leaves a ring uncut, -gap, i, j).
pub fn model_ranking(
  enzymes: [SampleEnzyme],
  first: SampleDna,
  second: SampleDna,
  resolution: Int,
) -> List<(Bool, Int, Int, Int)> {
  var ranking = List<(Bool, Int, Int, Int)>()
  for i in 0..enzymes.size {
    for j in i + 1..enzymes.size {
      pair = [enzymes[i], enzymes[j]]
      distances = model_distances(pair, first, second) + model_distances(pair, second, first)
      gap = distances.map(entry => entry.1).sorted()[distances.size - 1]
      is_uncut = [first, second].any(
        design => design.topology is :circular
          and pair.all(enzyme => model_cuts(enzyme, design.letters(), :circular).is_empty())
      )
      if gap >= resolution { ranking.push((is_uncut, -gap, i, j)) }
    }
  }

  ranking.sorted()
}
