// Rules that span several calls of the library.

import ./restriction { digest }
import ./src/catalog { Catalog, Definition }
import ./src/dna { Dna }
import ./src/enzyme { Cut }
import ./src/fragments { lengths }
import ./src/meaning { calls_for, cuts_as_defined }
import ./src/rotation { digests_agree, is_rotation }

// The cuts that are listed under a name are exactly those that its definition's text calls for.
pub proof fn cuts_follow_the_definitions(definitions: [Definition], dna: Dna, names: [Text]) {
  claim if Catalog.new(definitions) returns catalog and digest(catalog, dna, names) returns found {
    every at in 0..names.size {
      every definition in definitions {
        if definition.name == names[at] {
          every cut: Cut {
            found.enzymes[at].cuts.has(cut) == calls_for(definition, dna, cut)
          }
        }
      }
    }
  }

  if Catalog.new(definitions) returns catalog {
    prove every at in 0..definitions.size {
      every cut: Cut {
        catalog.enzymes[at].makes(dna, cut) == calls_for(definitions[at], dna, cut)
      }
    } by {
      cuts_as_defined(definitions[at], catalog.enzymes[at], dna, cut)
    }
  }
}

// Wherever a ring's sequence starts, it has the same lengths, each the same number of times.
pub proof fn rotation_changes_no_lengths(
  catalog: Catalog,
  ring: Dna,
  rotated: Dna,
  shift: Int,
  names: [Text],
) {
  require is_rotation(ring, rotated, shift)
  claim if digest(catalog, ring, names) returns before
      and digest(catalog, rotated, names) returns after {
    is_permutation(lengths(before.fragments), lengths(after.fragments))
  }

  if digest(catalog, ring, names) returns before and digest(catalog, rotated, names) returns after {
    digests_agree(catalog.select(names), ring, rotated, shift, before, after)
  }
}
