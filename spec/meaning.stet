// What a definition means, stated from its text, and the proof that its compiled enzyme cuts just
// there. This reads each strand from its own 5' end, as an enzyme does, where the library works
// along the top strand. It must not call the code that it checks.

import /src/catalog { Definition }
import /src/dna { Base, Dna, Strand }
import /src/enzyme { Cut, Enzyme }
import /src/pattern { stands_for }

// Says whether a site, on either strand, calls for this cut.
pub spec fn calls_for(definition: Definition, dna: Dna, cut: Cut) -> Bool {
  calls_from(definition, dna, :top, cut) or calls_from(definition, dna, :bottom, cut)
}

spec fn calls_from(definition: Definition, dna: Dna, strand: Strand, cut: Cut) -> Bool {
  any start in 0..dna.bases.size { calls_at(definition, dna, strand, start, cut) }
}

spec fn calls_at(definition: Definition, dna: Dna, strand: Strand, start: Int, cut: Cut) -> Bool {
  (own, opposite) = if strand is :top { (cut.top, cut.bottom) } else { (cut.bottom, cut.top) }
  reads(definition.pattern, dna, strand, start)
    and lies_at(dna, strand, start + definition.top_offset, own)
    and lies_at(dna, strand, start + definition.bottom_offset, opposite)
}

spec fn reads(pattern: Str, dna: Dna, strand: Strand, start: Int) -> Bool {
  room = if dna.topology is :circular { dna.bases.size } else { dna.bases.size - start }
  pattern.size <= room
    and every at in 0..pattern.size { stands_for(pattern[at], base_along(dna, strand, start + at)) }
}

spec fn base_along(dna: Dna, strand: Strand, distance: Int) -> Base {
  size = dna.bases.size
  match strand {
    :top => dna.bases[distance.floor_mod(size)]
    :bottom => partner(dna.bases[(size - 1 - distance).floor_mod(size)])
  }
}

pub spec fn partner(base: Base) -> Base {
  match base {
    :a => :t
    :t => :a
    :g => :c
    :c => :g
  }
}

// Says whether a break that's `distance` bases along a strand lies at this position of the
// molecule.
spec fn lies_at(dna: Dna, strand: Strand, distance: Int, position: Int) -> Bool {
  size = dna.bases.size
  along_top = if strand is :top { distance } else { size - distance }
  match dna.topology {
    :circular => position == along_top.floor_mod(size)
    :linear => position == along_top and 0 < distance < size
  }
}

pub proof fn cuts_as_defined(definition: Definition, enzyme: Enzyme, dna: Dna, cut: Cut) {
  require definition.compiles_to(enzyme)
  claim enzyme.makes(dna, cut) == calls_for(definition, dna, cut)

  prove enzyme.makes_from(dna, :top, cut) == calls_from(definition, dna, :top, cut) by {
    prove every start in 0..dna.bases.size {
      calls_at(definition, dna, :top, start, cut) == enzyme.makes_at(dna, :top, start, cut)
    }
  }

  prove enzyme.makes_from(dna, :bottom, cut) == calls_from(definition, dna, :bottom, cut) by {
    prove every start in 0..dna.bases.size {
      other = far_end(dna, start, definition.pattern.size)
      if calls_at(definition, dna, :bottom, start, cut) {
        0 <= other < dna.bases.size and enzyme.makes_at(dna, :bottom, other, cut)
      }
    } by {
      bottom_site(definition, enzyme, dna, start, far_end(dna, start, definition.pattern.size), cut)
    }

    prove every start in 0..dna.bases.size {
      other = far_end(dna, start, definition.pattern.size)
      if enzyme.makes_at(dna, :bottom, start, cut) {
        0 <= other < dna.bases.size and calls_at(definition, dna, :bottom, other, cut)
      }
    } by {
      bottom_site(definition, enzyme, dna, far_end(dna, start, definition.pattern.size), start, cut)
    }
  }
}

// Returns where a site starts if it's counted along the other strand.
pub spec fn far_end(dna: Dna, start: Int, length: Int) -> Int {
  rest = dna.bases.size - start - length
  if rest < 0 { rest + dna.bases.size } else { rest }
}

proof fn bottom_site(
  definition: Definition,
  enzyme: Enzyme,
  dna: Dna,
  along_bottom: Int,
  along_top: Int,
  cut: Cut,
) {
  require definition.compiles_to(enzyme)
  require 0 <= along_bottom < dna.bases.size, 0 <= along_top < dna.bases.size
  require along_top == far_end(dna, along_bottom, definition.pattern.size)
  claim calls_at(definition, dna, :bottom, along_bottom, cut)
    == enzyme.makes_at(dna, :bottom, along_top, cut)

  length = definition.pattern.size
  prove every at in 0..length {
    base_along(dna, :bottom, along_bottom + at)
      == dna.base_at(along_top + (length - 1 - at)).complement()
  }

  (size, top, bottom) = (dna.bases.size, definition.top_offset, definition.bottom_offset)
  same_place(size - (along_bottom + top), along_top + length - top, size)
  same_place(size - (along_bottom + bottom), along_top + length - bottom, size)
}

pub proof fn same_place(a: Int, b: Int, size: Int) {
  require size > 0, b == a or b == a + size
  claim a.floor_mod(size) == b.floor_mod(size)
}
