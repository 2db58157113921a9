// Predicts the fragments that enzymes cut from DNA, and picks enzymes that tell two designs apart.

must only panic explicitly

import ./src/catalog { Catalog, UnknownEnzyme }
import ./src/digestion { Digest, is_digest }
import ./src/dna { Dna }
import ./src/gel

// Cuts a molecule at every site of the named enzymes.
export fn digest(catalog: Catalog, dna: Dna, names: [Text]) -> Digest fails UnknownEnzyme {
  claim succeeds == names.all(name => catalog.enzymes.any(enzyme => enzyme.name == name))
  claim if succeeds {
    result.fragments.sum(fragment => fragment.length) == dna.bases.size
  }

  claim if succeeds { is_digest(result, catalog.select(names), dna) }

  Digest.of(catalog.select(names), dna)
}
