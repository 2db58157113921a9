// The proof that writing a molecule from its other strand only swaps its two strands' lengths. Its
// sites change strands, so its cuts are mirrored, and so are its pieces.

import /src/digestion { is_boundary, is_cut }
import /src/dna { Dna, Strand }
import /src/enzyme { Cut, Enzyme }
import /src/pattern { Pattern }
import ./meaning { far_end, partner, same_place }
import ./pieces { has_length, is_piece, looks_alike, span }

// Says whether `turned` is the same molecule, written from its other strand.
pub spec fn is_turned(dna: Dna, turned: Dna) -> Bool {
  size = dna.bases.size
  turned.topology == dna.topology
    and turned.bases.size == size
    and every at in 0..size { turned.bases[at] == partner(dna.bases[size - 1 - at]) }
}

// Says whether `other` is the same molecule, written from either strand but not rotated.
pub spec fn is_same_or_turned(dna: Dna, other: Dna) -> Bool {
  other == dna or is_turned(dna, other)
}

pub proof fn turning_looks_alike(enzymes: [Enzyme], dna: Dna, other: Dna) {
  require is_same_or_turned(dna, other)
  claim looks_alike(enzymes, dna, other)
  claim is_cut(enzymes, dna) == is_cut(enzymes, other)

  if other == dna { return }
  turning_swaps_strands(enzymes, dna, other)
  boundaries_turn(enzymes, dna, other, :top)
}

proof fn turning_swaps_strands(enzymes: [Enzyme], dna: Dna, turned: Dna) {
  require is_turned(dna, turned)
  claim every length: Size {
    has_length(enzymes, dna, :top, length) == has_length(enzymes, turned, :bottom, length)
      and has_length(enzymes, dna, :bottom, length) == has_length(enzymes, turned, :top, length)
  } by {
    // Each strand's lengths move to the other one.
    length_turns(enzymes, dna, turned, :top, length)
    length_turns(enzymes, dna, turned, :bottom, length)

    // Turning the molecule back shows that no length appears from nowhere.
    length_turns(enzymes, turned, dna, :top, length)

    // The same goes for its other strand.
    length_turns(enzymes, turned, dna, :bottom, length)
  }
}

spec fn opposite(strand: Strand) -> Strand {
  if strand is :top { :bottom } else { :top }
}

// Returns where a position is once the molecule is turned. Both ends count as position 0.
spec fn mirrored(position: Int, size: Int) -> Int {
  if position == 0 { 0 } else { size - position }
}

spec fn mirrored_cut(cut: Cut, size: Size) -> Cut {
  if cut.top >= size or cut.bottom >= size { return cut }
  Cut { top: mirrored(cut.bottom, size), bottom: mirrored(cut.top, size) }
}

proof fn length_turns(enzymes: [Enzyme], dna: Dna, turned: Dna, strand: Strand, length: Int) {
  require is_turned(dna, turned)
  claim if has_length(enzymes, dna, strand, length) {
    has_length(enzymes, turned, opposite(strand), length)
  }

  size = dna.bases.size
  boundaries_turn(enzymes, dna, turned, strand)
  prove every from in 0..size {
    every to in 0..size {
      if is_piece(enzymes, dna, strand, from, to) {
        is_piece(enzymes, turned, opposite(strand), mirrored(to, size), mirrored(from, size))
          and has_length(enzymes, turned, opposite(strand), span(from, to, size))
      }
    }
  } by {
    prove every other in 0..size {
      if is_boundary(enzymes, turned, opposite(strand), other) {
        is_boundary(enzymes, dna, strand, mirrored(other, size))
          and span(mirrored(to, size), other, size) >= span(from, to, size)
      }
    }
  }
}

proof fn boundaries_turn(enzymes: [Enzyme], dna: Dna, turned: Dna, strand: Strand) {
  require is_turned(dna, turned)
  claim is_cut(enzymes, dna) == is_cut(enzymes, turned)
  claim every position in 0..dna.bases.size {
    is_boundary(enzymes, dna, strand, position)
      == is_boundary(enzymes, turned, opposite(strand), mirrored(position, dna.bases.size))
  }

  cuts_turn(enzymes, dna, turned)
  cuts_turn(enzymes, turned, dna)
}

proof fn cuts_turn(enzymes: [Enzyme], dna: Dna, turned: Dna) {
  require is_turned(dna, turned)
  claim every enzyme in enzymes {
    every cut: Cut {
      if enzyme.makes(dna, cut) {
        cut.top < dna.bases.size
          and cut.bottom < dna.bases.size
          and enzyme.makes(turned, mirrored_cut(cut, dna.bases.size))
      }
    }
  } by {
    // The cut's site may be on either strand.
    cut_turns(enzyme, dna, turned, :top, cut)
    cut_turns(enzyme, dna, turned, :bottom, cut)
  }
}

proof fn cut_turns(enzyme: Enzyme, dna: Dna, turned: Dna, strand: Strand, cut: Cut) {
  require is_turned(dna, turned)
  claim if enzyme.makes_from(dna, strand, cut) {
    cut.top < dna.bases.size
      and cut.bottom < dna.bases.size
      and enzyme.makes_from(turned, opposite(strand), mirrored_cut(cut, dna.bases.size))
  }

  size = dna.bases.size
  length = enzyme.pattern.length()
  prove every start in 0..size {
    if enzyme.makes_at(dna, strand, start, cut) {
      enzyme.makes_at(
        turned,
        opposite(strand),
        far_end(dna, start, length),
        mirrored_cut(cut, size),
      )
    }
  } by {
    site_turns(enzyme.pattern, dna, turned, strand, start)
    offset_turns(dna, start, length, enzyme.top_offset)
    offset_turns(dna, start, length, enzyme.bottom_offset)
    offset_turns(dna, start, length, length - enzyme.top_offset)
    offset_turns(dna, start, length, length - enzyme.bottom_offset)
  }
}

proof fn site_turns(pattern: Pattern, dna: Dna, turned: Dna, strand: Strand, start: Int) {
  require is_turned(dna, turned), pattern.has_site(dna, strand, start)
  claim pattern.has_site(turned, opposite(strand), far_end(dna, start, pattern.length()))
}

proof fn offset_turns(dna: Dna, start: Int, length: Int, offset: Int) {
  claim (far_end(dna, start, length) + length - offset).floor_mod(dna.bases.size)
    == mirrored((start + offset).floor_mod(dna.bases.size), dna.bases.size)

  size = dna.bases.size
  same_place(size - start - offset, far_end(dna, start, length) + length - offset, size)
}
