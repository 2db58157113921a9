// Recognition patterns, and the search for their sites on both strands.

import ./dna { Base, Dna, Strand }

// The bases that one letter of a pattern stands for, with a bit for each.
type BaseSet = u8 where it < 16

table bit(base: Base) -> BaseSet {
  :a => 0b1000
  :c => 0b0100
  :g => 0b0010
  :t => 0b0001
}

fn allows(set: BaseSet, base: Base) -> Bool { (set & bit(base)) != 0 }

// The IUPAC codes. The bits are for A, C, G and T, in that order.
table base_set(lower_case_letter: u8) -> BaseSet? {
  'a'  => 0b1000
  'c'  => 0b0100
  'g'  => 0b0010
  't'  => 0b0001
  'r'  => 0b1010
  'y'  => 0b0101
  's'  => 0b0110
  'w'  => 0b1001
  'k'  => 0b0011
  'm'  => 0b1100
  'b'  => 0b0111
  'd'  => 0b1011
  'h'  => 0b1101
  'v'  => 0b1110
  'n'  => 0b1111
  else => none
}

// The IUPAC codes again, by base and not by letter, so that a slip in either list is caught.
pub spec fn stands_for(letter: u8, base: Base) -> Bool {
  code = letter.lower_ascii()
  match base {
    :a => code is 'a' | 'r' | 'w' | 'm' | 'd' | 'h' | 'v' | 'n'
    :c => code is 'c' | 'y' | 's' | 'm' | 'b' | 'h' | 'v' | 'n'
    :g => code is 'g' | 'r' | 's' | 'k' | 'b' | 'd' | 'v' | 'n'
    :t => code is 't' | 'y' | 'w' | 'k' | 'b' | 'd' | 'h' | 'n'
  }
}

pub spec fn is_pattern(text: Str) -> Bool {
  text.size > 0 and every letter in text.bytes { Base.all.any(base => stands_for(letter, base)) }
}

fn complement(set: BaseSet) -> BaseSet {
  claim every base: Base { allows(result, base) == allows(set, base.complement()) }

  var paired: BaseSet = 0
  for base in Base.all {
    if allows(set, base) { paired |= bit(base.complement()) }
  }

  paired
}

// Why a pattern was refused. `unknown_letter` has the position of the first bad letter, from 0.
pub type BadPattern = empty | unknown_letter(Size)

BadPattern is Shown {
  fn text(self) -> Text {
    match self {
      :empty => "the pattern is empty"
      :unknown_letter(position) => "the letter at position {position} isn't a base or a wildcard"
    }
  }
}

// `mirrored` is what the top strand reads where the bottom strand has the pattern, so both
// searches can run along the top strand.
pub type Pattern { letters: List<BaseSet>, mirrored: List<BaseSet> }
  where letters.size > 0 and mirrored.size == letters.size
  claim every at in 0..@letters.size {
    @mirrored[at] == complement(@letters[@letters.size - 1 - at])
  }

// Compiles a pattern that's written from its 5' end, in IUPAC codes of either case.
pub fn Pattern.new(text: Str) -> Pattern fails BadPattern {
  claim succeeds == is_pattern(text)
  claim if succeeds { result.means(text) }

  if text.is_empty() { fail :empty }

  var letters = List<BaseSet>()
  for position, letter in text.bytes {
    letters.push(base_set(letter.lower_ascii()) else fail BadPattern.unknown_letter(position))
  }

  mirrored = List.filled_by(letters.size, at => complement(letters[letters.size - 1 - at]))
  Pattern { letters, mirrored }
}

// Says whether each letter allows just the bases that the text's letter stands for.
pub spec fn Pattern.means(self, text: Str) -> Bool {
  @letters.size == text.size and every at in 0..text.size {
    every base: Base { allows(@letters[at], base) == stands_for(text[at], base) }
  }
}

pub fn Pattern.length(self) -> Size { @letters.size }

// Says whether a strand has the pattern in the base pairs that begin at `start`. The bottom strand
// runs the other way, so it's read from the last of them. A site can't use a base pair twice, so a
// ring that's shorter than the pattern has none.
pub spec fn Pattern.has_site(self, dna: Dna, strand: Strand, start: Int) -> Bool {
  length = @letters.size
  0 <= start < dna.bases.size
    and (if dna.topology is :circular { length } else { start + length }) <= dna.bases.size
    and every at in 0..length {
      match strand {
        :top => allows(@letters[at], dna.base_at(start + at))
        :bottom => allows(@letters[length - 1 - at], dna.base_at(start + at).complement())
      }
    }
}

// Returns where each site on a strand starts, including those that overlap.
pub fn Pattern.sites(self, dna: Dna, strand: Strand) -> List<Size> {
  claim every start in result { @has_site(dna, strand, start) }
  claim every start in 0..dna.bases.size {
    if @has_site(dna, strand, start) { result.has(start) }
  }

  var starts = List<Size>()
  for start in 0..dna.bases.size {
    if @matches(dna, strand, start) { starts.push(start) }
  }

  starts
}

fn Pattern.matches(self, dna: Dna, strand: Strand, start: Size) -> Bool {
  require start < dna.bases.size
  claim result == @has_site(dna, strand, start)

  size = dna.bases.size
  room = if dna.topology is :circular { size } else { size - start }
  if @letters.size > room { return false }

  wanted = if strand is :top { @letters[..] } else { @mirrored[..] }
  for at, set in wanted {
    position = if start + at < size { start + at } else { start + at - size }
    if not allows(set, dna.bases[position]) { return false }
  }

  true
}
