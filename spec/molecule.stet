// What it means for two sequences to be the same molecule, and the proof that any enzymes leave the
// same lengths of both.

import /src/digestion { is_cut }
import /src/dna { Dna }
import /src/enzyme { Enzyme }
import ./pieces { looks_alike }
import ./rotation { is_same_or_rotated, rotation_looks_alike }
import ./turning { is_same_or_turned, turning_looks_alike }

// Says whether `other` is the same molecule, from any start and either strand.
pub spec fn is_same_molecule(design: Dna, other: Dna) -> Bool {
  opaque
  any rotated: Dna {
    any shift: Int {
      is_same_or_rotated(design, rotated, shift) and is_same_or_turned(rotated, other)
    }
  }
}

pub proof fn molecules_look_alike(enzymes: [Enzyme], design: Dna, other: Dna) {
  require is_same_molecule(design, other)
  claim looks_alike(enzymes, design, other) and is_cut(enzymes, design) == is_cut(enzymes, other)

  prove every rotated: Dna {
    every shift: Int {
      if is_same_or_rotated(design, rotated, shift) and is_same_or_turned(rotated, other) {
        looks_alike(enzymes, design, other) and is_cut(enzymes, design) == is_cut(enzymes, other)
      }
    }
  } by {
    rotation_looks_alike(enzymes, design, rotated, shift)
    turning_looks_alike(enzymes, rotated, other)
  }
}
