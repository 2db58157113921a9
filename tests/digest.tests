import /restriction { digest }
import /src/catalog { Catalog, Definition, UnknownEnzyme }
import /src/digestion { Digest, EnzymeCuts }
import /src/dna { Dna }
import /src/enzyme { Cut }
import /src/fragments { Fragment }
import ./model { SampleDna, SampleEnzyme, catalog_of, model_cuts, model_lengths, names_of }

fn stock() -> Catalog {
  Catalog.new([
    Definition { name: "BosI", pattern: "GAATTC", top_offset: 1, bottom_offset: 5 },
    Definition { name: "CamI", pattern: "AATT", top_offset: 0, bottom_offset: 4 },
    Definition { name: "FenI", pattern: "GGNCC", top_offset: 2, bottom_offset: 3 },
  ])
}

fn lengths(found: Digest) -> List<Int> { found.fragments.map(fragment => Int(fragment.length)) }

test "two enzymes cut a ring, one of them across its starting point" {
  expect digest(stock(), Dna.new("TTCAGGACCAAAAGAA", :circular), ["FenI", "BosI"]) == Digest {
    enzymes: [
      EnzymeCuts { enzyme: "FenI", cuts: [Cut { top: 6, bottom: 7 }] },
      EnzymeCuts { enzyme: "BosI", cuts: [Cut { top: 14, bottom: 2 }] },
    ],
    fragments: [Fragment { start: 6, length: 8 }, Fragment { start: 14, length: 8 }],
  }
}

test "two enzymes that cut at the same place leave no empty fragment" {
  expect lengths(digest(stock(), Dna.new("CCGAATTCCC", :linear), ["BosI", "CamI"])) == [3, 7]
}

test "with no enzymes the molecule stays whole" {
  expect lengths(digest(stock(), Dna.new("GAATTC", :circular), [])) == [6]
}

test "an unknown enzyme is refused" {
  expect digest(stock(), Dna.new("A", :linear), ["BosI", "Bos"]) fails UnknownEnzyme { name: "Bos" }
}

test "cuts and lengths agree with the model" (
  first: SampleEnzyme,
  second: SampleEnzyme,
  sample: SampleDna,
) {
  enzymes = [first, second]
  found = digest(catalog_of(enzymes), sample.dna(), names_of(enzymes))
  for at, enzyme in enzymes {
    cuts = found.enzymes[at].cuts.map(cut => (Int(cut.top), Int(cut.bottom)))
    expect cuts == model_cuts(enzyme, sample.letters(), sample.topology)
  }

  expect lengths(found).sorted() == model_lengths(enzymes, sample.letters(), sample.topology)
}

test "rotating a ring changes no lengths" (
  first: SampleEnzyme,
  second: SampleEnzyme,
  sample: SampleDna,
) {
  enzymes = catalog_of([first, second])
  names = names_of([first, second])
  letters = sample.letters()
  expected = lengths(digest(enzymes, Dna.new(letters, :circular), names)).sorted()
  for shift in 1..letters.size {
    rotated = Dna.new(letters[shift..] + letters[..shift], :circular)
    expect lengths(digest(enzymes, rotated, names)).sorted() == expected
  }
}
