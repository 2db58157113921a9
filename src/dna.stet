// A double-stranded molecule. Positions count from 0 along the top strand, which is the one that
// the sequence spells.

pub type Base = a | c | g | t
pub type Strand = top | bottom
pub type Topology = circular | linear

// Returns the base that this one pairs with on the other strand.
pub fn Base.complement(self) -> Base {
  match self {
    :a => :t
    :c => :g
    :g => :c
    :t => :a
  }
}

table base_of(letter: u8) -> Base? {
  'A' or 'a' => :a
  'C' or 'c' => :c
  'G' or 'g' => :g
  'T' or 't' => :t
  else       => none
}

claim every letter: u8 {
  every base: Base {
    (base_of(letter) == base) == (letter.lower_ascii() == base.name[0])
  }
}

// Why a sequence was refused. `not_a_base` has the position of the first bad letter, from 0.
pub type BadSequence = empty | not_a_base(Size)

BadSequence is Shown {
  fn text(self) -> Text {
    match self {
      :empty => "the sequence is empty"
      :not_a_base(position) => "the letter at position {position} isn't A, C, G or T"
    }
  }
}

// A ring or a straight piece of double-stranded DNA.
pub type Dna { pub readonly bases: List<Base>, pub readonly topology: Topology }
  where bases.size > 0

// Reads a molecule's top strand, from its 5' end, as the letters A, C, G and T in either case. A
// wildcard is refused, since nobody could say whether it's part of a site.
export fn Dna.new(letters: Str, topology: Topology) -> Dna fails BadSequence {
  claim succeeds == (letters.size > 0 and letters.bytes.all(letter => base_of(letter) is not none))
  claim if succeeds {
    result.topology == topology and result.bases.size == letters.size
  }

  claim if succeeds {
    every at in 0..letters.size { base_of(letters[at]) == result.bases[at] }
  }

  if letters.is_empty() { fail :empty }

  var bases = List<Base>()
  for position, letter in letters.bytes {
    bases.push(base_of(letter) else fail BadSequence.not_a_base(position))
  }

  Dna { bases, topology }
}

// Returns the number of base pairs.
export fn Dna.length(self) -> Size { @bases.size }

// Returns the top strand's base at a position, which on a ring may be past the starting point.
pub spec fn Dna.base_at(self, position: Int) -> Base { @bases[position.floor_mod(@bases.size)] }
