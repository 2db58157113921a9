import ./dna { Topology }

fn find(pattern: Str, letters: Str, topology: Topology, strand: Strand) -> List<Size> {
  Pattern.new(pattern).sites(Dna.new(letters, topology), strand)
}

test "each letter matches the bases that IUPAC gives it, on either strand and in either case" {
  meanings = "A=A C=C G=G T=T R=AG Y=CT S=CG W=AT K=GT M=AC B=CGT D=AGT H=ACT V=ACG N=ACGT"
  for meaning in meanings.words() {
    (letter, bases) = (meaning[..1], meaning[2..])
    expected = bases.bytes.filter_map(base => "ACGT".find(base))
    expect find(letter, "ACGT", :linear, :top) == expected
    expect find(letter.lower_ascii(), "TGCA", :linear, :bottom) == expected
  }
}

test "a pattern that's empty or has any other letter is refused" {
  expect Pattern.new("") fails :empty
  expect Pattern.new("GA{each("X", "U", "^", " ", "é")}TC") fails :unknown_letter(2)
}

test "the bottom strand is read backward" {
  expect find("GGTC", "AGGTCAGACCA", :linear, :top) == [1]
  expect find("GGTC", "AGGTCAGACCA", :linear, :bottom) == [6]
  expect find("GGTC", "ACCAGA", :linear, :bottom) == []
}

test "sites may overlap, and may touch either end" {
  expect find("ANA", "ACAGATA", :linear, :top) == [0, 2, 4]
}

test "only a ring has a site across its starting point" {
  expect find("GGTC", "TCAAGG", :circular, :top) == [4]
  expect find("GGTC", "ACCAAG", :circular, :bottom) == [5]
  expect find("GGTC", "TCAAGG", :linear, :top) == []
}

test "a site may fill a ring, but not go around it twice" {
  expect find("ACG", "CGA", :circular, :top) == [2]
  expect find("ACGA", "CGA", :circular, :top) == []
}
