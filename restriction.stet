// Predicts the fragments that enzymes cut from DNA, and picks enzymes that tell two designs apart.

must only panic explicitly

import ./spec/ranking { Question }
import ./spec/shortlist { Screen }
import ./src/catalog { Catalog, UnknownEnzyme }
import ./src/choice { Choice, TooFewEnzymes, choose, is_visible, keeps_resolution }
import ./src/digestion { Digest, is_digest }
import ./src/dna { Dna }
import ./src/gel { Gel, Resolution, VisibleLength }
import ./src/screening { suggest }
import ./src/suggestion { BandLimit, NoMistakes, Suggestion, SuggestionCount }

// Cuts a molecule at every site of the named enzymes.
export fn digest(catalog: Catalog, dna: Dna, names: [Text]) -> Digest fails UnknownEnzyme {
  claim succeeds == names.all(name => catalog.enzymes.any(enzyme => enzyme.name == name))
  claim if succeeds {
    result.fragments.sum(fragment => fragment.length) == dna.bases.size
  }

  claim if succeeds { is_digest(result, catalog.select(names), dna) }

  Digest.of(catalog.select(names), dna)
}

// Picks the two enzymes that, used together, best tell two designs apart. That's the pair with the
// widest gap, except that one which leaves a ring uncut is a last resort. Ties go to the enzymes
// that come first in the catalog. A piece that's shorter than `shortest_visible` bases is never
// distinguishable, and never sets a gap. Returns none if no pair can tell them apart.
export fn best_pair(
  catalog: Catalog,
  first: Dna,
  second: Dna,
  resolution: Resolution,
  shortest_visible: VisibleLength,
) -> Choice? fails TooFewEnzymes {
  spec question = Question {
    enzymes: catalog.enzymes,
    first,
    second,
    resolution,
    shortest: shortest_visible,
  }

  claim fails == (catalog.enzymes.size < 2)
  claim if succeeds and result is some(choice) { keeps_resolution(choice, resolution) }
  claim if succeeds and result is some(choice) { is_visible(choice, shortest_visible) }
  claim if succeeds { question.has_answer(result) }

  if catalog.enzymes.size < 2 { fail TooFewEnzymes {} }
  choose(catalog.enzymes, first, second, resolution, shortest_visible)
}

// Suggests up to `count` digests, each by one enzyme or two, that tell the intended design from its
// likely mistakes on this gel. They're ranked by catching more mistakes, then by leaving no ring
// uncut, the wider margin, one enzyme before two, and the catalog's order. A digest that catches
// nothing is never suggested, and nor is an enzyme that cuts none of the designs. Nor is a
// digest that gives any design more bands than `band_limit`, on either of its strands.
export fn screen(
  catalog: Catalog,
  intended: Dna,
  mistakes: [Dna],
  gel: Gel,
  count: SuggestionCount,
  band_limit: BandLimit? = none,
) -> List<Suggestion> fails NoMistakes {
  spec question = Screen { enzymes: catalog.enzymes, intended, mistakes, gel, band_limit }

  claim fails == mistakes.is_empty()
  claim if succeeds { question.has_answer(result, count) }

  if mistakes.is_empty() { fail NoMistakes {} }
  suggest(catalog.enzymes, intended, mistakes, gel, count, band_limit)
}
