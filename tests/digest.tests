import /restriction { digest }
import /src/catalog { Catalog, Definition, UnknownEnzyme }
import /src/digestion { Digest, EnzymeCuts }
import /src/dna { Dna }
import /src/enzyme { Cut }
import /src/fragments { Fragment }
import ./helpers { listed_lengths, sorted_lengths }
import ./lab { Lab }
import ./model { Design, model_cuts, model_lengths }
import ./samples { SampleDna, SampleEnzyme, definitions_of }

fn stock() -> Catalog {
  Catalog.new([
    Definition { name: "BosI", pattern: "GAATTC", top_offset: 1, bottom_offset: 5 },
    Definition { name: "CamI", pattern: "AATT", top_offset: 0, bottom_offset: 4 },
    Definition { name: "FenI", pattern: "GGNCC", top_offset: 2, bottom_offset: 3 },
  ])
}

test "two enzymes cut a ring, one of them across its starting point" {
  expect digest(stock(), Dna.new("TTCAGGACCAAAAGAA", :circular), ["FenI", "BosI"]) == Digest {
    enzymes: [
      EnzymeCuts { enzyme: "FenI", cuts: [Cut { top: 6, bottom: 7 }] },
      EnzymeCuts { enzyme: "BosI", cuts: [Cut { top: 14, bottom: 2 }] },
    ],
    fragments: [Fragment { start: 6, length: 8 }, Fragment { start: 14, length: 8 }],
  }
}

test "two enzymes that cut at the same place leave no empty fragment" {
  found = digest(stock(), Dna.new("CCGAATTCCC", :linear), ["BosI", "CamI"])
  expect listed_lengths(found.fragments) == [3, 7]
}

test "with no enzymes the molecule stays whole" {
  found = digest(stock(), Dna.new("GAATTC", :circular), [])
  expect listed_lengths(found.fragments) == [6]
}

test "an unknown enzyme is refused" {
  expect digest(stock(), Dna.new("A", :linear), ["BosI", "Bos"]) fails UnknownEnzyme { name: "Bos" }
}

fn digest_with_all(enzymes: [Definition], design: Design) -> Digest {
  digest(Catalog.new(enzymes), design.dna(), enzymes.map(enzyme => enzyme.name))
}

fn expect_model_digest(enzymes: [Definition], design: Design) {
  found = digest_with_all(enzymes, design)
  for at, enzyme in enzymes {
    cuts = found.enzymes[at].cuts.map(cut => (Int(cut.top), Int(cut.bottom)))
    expect cuts == model_cuts(enzyme, design)
  }

  expect sorted_lengths(found.fragments) == model_lengths(enzymes, design)
}

test "cuts and lengths agree with the model" (enzymes: [SampleEnzyme; 2], sample: SampleDna) {
  expect_model_digest(definitions_of(enzymes), sample.design())
}

test "a lab's patterns and offsets agree with the model" (seed: u32) {
  lab = Lab.new(seed)
  expect_model_digest(lab.enzymes, lab.intended)
}

test "rotating a ring changes no lengths" (samples: [SampleEnzyme; 2], sample: SampleDna) {
  enzymes = definitions_of(samples)
  ring = Design { ..sample.design(), topology: :circular }
  expected = sorted_lengths(digest_with_all(enzymes, ring).fragments)
  for shift in 1..ring.letters.size {
    expect sorted_lengths(digest_with_all(enzymes, ring.rotated(shift)).fragments) == expected
  }
}
