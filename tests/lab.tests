// Generated inputs like a lab's. A long pattern almost never turns up by chance, so these designs
// are assembled from parts that each hold a site, or miss being one by a single base.

import random { Rng }
import /src/catalog { Definition }
import /src/dna { Topology }
import ./model { Design, codes_for, model_cuts, other_strand }

// A catalog, a design, and the same parts assembled wrongly: once, and then up to three more times.
pub data Lab { enzymes: List<Definition>, intended: Design, mistaken: Design, others: List<Design> }

pub fn Lab.new(seed: u32) -> Lab {
  var rng = random.new(seed)
  enzymes = List.filled_by(4, at => draw_enzyme(edit rng, "E{at}"))
  topology = draw_topology(edit rng)
  parts = List.filled_by(3 + rng.below(6), _ => draw_part(edit rng, enzymes))
  intended = assemble(edit rng, parts, topology)
  mistaken = misassemble(edit rng, parts, topology)
  others = List.filled_by(rng.below(4), _ => {
    shape = draw_topology(edit rng)

    // Losing several parts is what leaves a ring with no site.
    kept = 2 + rng.below(parts.size - 1)
    misassemble(edit rng, parts[..kept], shape)
  })

  Lab { enzymes, intended, mistaken, others }
}

pub fn Lab.mistakes(self) -> List<Design> { [@mistaken] + @others }

fn draw_topology(edit rng: Rng) -> Topology {
  if rng.chance(0.6) { :circular } else { :linear }
}

fn misassemble(edit rng: Rng, take parts: List<Text>, topology: Topology) -> Design {
  at = rng.below(parts.size - 1)
  match rng.below(3) {
    0 => _ = parts.remove(at)
    1 => parts[at] = other_strand(parts[at])
    else => parts.swap(at, at + 1)
  }

  assemble(edit rng, parts, topology)
}

fn draw_letters(edit rng: Rng, alphabet: Str, count: Size) -> Text {
  var letters = ""
  for _ in 0..count { letters.push(alphabet[rng.below(alphabet.size)]) }
  letters
}

fn draw_enzyme(edit rng: Rng, name: Str) -> Definition {
  pattern = draw_pattern(edit rng)

  // It cuts inside its site, or well outside it, or farther away than the molecule is long.
  reach = [0, 0, 40, 40, 40, 2_000][rng.below(6)]
  top = rng.below(pattern.size + 2 * reach + 1) - reach
  bottom = if rng.chance(0.3) { pattern.size - top } else { top + rng.below(13) - 6 }
  Definition { name, pattern, top_offset: i32(top), bottom_offset: i32(bottom) }
}

// Returns a pattern of 4 to 16 letters, a palindrome, or two halves with a spacer between them.
fn draw_pattern(edit rng: Rng) -> Text {
  half = draw_letters(edit rng, "acgt", 2 + rng.below(5))
  match rng.below(4) {
    0 => half + other_strand(half)
    1 => half + "n".repeat(1 + rng.below(70)) + draw_letters(edit rng, "acgt", 3)
    else => draw_letters(edit rng, "acgtacgtacgtryswkmbdhvn", 4 + rng.below(13))
  }
}

fn draw_part(edit rng: Rng, enzymes: [Definition]) -> Text {
  pattern = enzymes[rng.below(enzymes.size)].pattern
  missed = if rng.chance(0.25) { rng.below(pattern.size) } else { none }
  var part = ""
  for at, code in pattern.bytes {
    bases = "acgt".bytes.filter(base => codes_for(base).has(code) != (at == missed))

    // No base misses an N.
    part.push(rng.choice(bases) else 'a')
  }

  if rng.chance(0.7) { part += draw_letters(edit rng, "acgt", rng.below(40)) }
  if rng.chance(0.5) { other_strand(part) } else { part }
}

fn assemble(edit rng: Rng, parts: [Text], topology: Topology) -> Design {
  Design { letters: parts.join(""), topology }.rotated(rng.below(1_000))
}

test "the designs are cut by long patterns, from far away and across a ring's start" {
  var long = 0, distant = 0, straddling = 0
  for seed in 0..50 {
    Lab { enzymes, intended, .. } = Lab.new(u32(seed))
    for enzyme in enzymes.filter(each => not model_cuts(each, intended).is_empty()) {
      if enzyme.pattern.size >= 12 { long += 1 }
      if not (-10 < enzyme.top_offset < enzyme.pattern.size + 10) { distant += 1 }

      at_site = Definition { ..enzyme, top_offset: 1, bottom_offset: 1 }
      opened = Design { ..intended, topology: :linear }
      if model_cuts(at_site, intended) != model_cuts(at_site, opened) { straddling += 1 }
    }
  }

  expect long >= 25 and distant >= 25 and straddling >= 10
}
