// Rules that compare two calls of the library.

import ./restriction { digest }
import ./src/catalog { Catalog }
import ./src/dna { Dna }
import ./src/rotation { digests_agree, is_rotation, lengths }

// Wherever a ring's sequence starts, it has the same lengths, each the same number of times.
pub proof fn rotation_changes_no_lengths(
  catalog: Catalog,
  ring: Dna,
  rotated: Dna,
  shift: Int,
  names: [Text],
) {
  require is_rotation(ring, rotated, shift)
  claim if digest(catalog, ring, names) returns before
      and digest(catalog, rotated, names) returns after {
    is_permutation(lengths(before.fragments), lengths(after.fragments))
  }

  if digest(catalog, ring, names) returns before and digest(catalog, rotated, names) returns after {
    digests_agree(catalog.select(names), ring, rotated, shift, before, after)
  }
}
