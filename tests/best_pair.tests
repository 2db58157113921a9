import /restriction { best_pair, digest }
import /src/catalog { Catalog, Definition }
import /src/choice { Choice, TooFewEnzymes }
import /src/dna { Dna }
import ./helpers { insert, listed_lengths, opposite_overhangs, planted, sorted_lengths }
import ./lab { Lab }
import ./model { Design, model_distances, model_ranking }
import ./samples { SampleDna, SampleEnzyme, definitions_of }

// Each enzyme is named for its palindrome, and cuts bluntly in the middle of it.
fn stock(patterns: [Str]) -> Catalog {
  Catalog.new(patterns.map(pattern => Definition {
    name: pattern,
    pattern,
    top_offset: 2,
    bottom_offset: 2,
  }))
}

// Returns a ring of 100 bases, which each of the palindromes cuts at the given position.
fn ring(sites: [(Str, Size)]) -> Dna { planted(:circular, 100, sites).dna() }

test "the pair with the widest gap is picked, down to the resolution" {
  enzymes = stock(["GATC", "CATG", "GTAC"])
  first = ring([("GATC", 10), ("CATG", 30), ("GTAC", 60)])
  second = ring([("GATC", 10), ("CATG", 35), ("GTAC", 50)])
  choice = best_pair(enzymes, first, second, 15, 1) else panic("no pair")
  expect choice.enzymes == ("CATG", "GTAC") and choice.gap == 15
  expect sorted_lengths(choice.first.distinguishable) == [30, 70]
  expect sorted_lengths(choice.second.distinguishable) == [15, 85]
  expect best_pair(enzymes, first, second, 16, 1) is none
}

test "a tie goes to the enzymes that come first" {
  first = ring([("GATC", 10), ("GATC", 30)])
  second = ring([("GATC", 10), ("GATC", 50)])
  expect best_pair(stock(["CATG", "GTAC", "GATC"]), first, second, 1, 1)?.enzymes
    == ("CATG", "GATC")
}

test "a pair that leaves a ring uncut is a last resort" {
  enzymes = stock(["GATC", "CATG", "GTAC"])
  first = ring([("GTAC", 10), ("GTAC", 50)])
  second = ring([("GTAC", 10), ("GTAC", 50), ("GATC", 20), ("GATC", 70)])
  cutting = best_pair(enzymes, first, second, 30, 1) else panic("no pair")
  expect cutting.enzymes == ("GATC", "GTAC") and cutting.gap == 30 and not cutting.leaves_ring_uncut

  fallback = best_pair(enzymes, first, second, 31, 1) else panic("no pair")
  expect fallback.enzymes == ("GATC", "CATG") and fallback.gap == 50 and fallback.leaves_ring_uncut
}

// Returns the two designs in each of the four ways that their files could spell them.
fn spellings(first: Design, second: Design) -> List<(Dna, Dna)> {
  [first, first.turned()].flat_map(one => [
    (one.dna(), second.dna()),
    (one.dna(), second.turned().dna()),
  ])
}

test "an overhang narrows the gap, whichever strand a design's file spells" {
  enzymes = Catalog.new([
    Definition { name: "Sticky", pattern: "GATC", top_offset: 0, bottom_offset: 4 },
    Definition { name: "Idle", pattern: "CCCC", top_offset: 2, bottom_offset: 2 },
  ])

  first = planted(:linear, 100, [("GATC", 12)])
  second = planted(:linear, 100, [("GATC", 22)])
  for (one, other) in spellings(first, second) {
    expect best_pair(enzymes, one, other, 1, 1)?.gap == 6
  }
}

test "a design's gap is the smaller of its two strands' gaps" {
  for (first, second) in spellings(insert(30), insert(50)) {
    choice = best_pair(opposite_overhangs(), first, second, 7, 1) else panic("no pair")
    expect choice.enzymes == ("BosI", "PaxI") and choice.gap == 7
    expect best_pair(opposite_overhangs(), first, second, 8, 1) is none
  }
}

test "fragments are listed and told apart as they lie on the top strand" {
  choice =
    best_pair(opposite_overhangs(), insert(30).dna(), insert(50).dna(), 7, 1) else panic("no pair")
  expect listed_lengths(choice.first.fragments) == [21, 40, 41]
  expect listed_lengths(choice.second.fragments) == [21, 60, 41]
  expect choice.first.distinguishable == []
    and sorted_lengths(choice.second.distinguishable) == [60]
}

test "a sliver that only one strand has doesn't tell two designs apart" {
  enzymes = Catalog.new([
    Definition { name: "Sticky", pattern: "GGTCTC", top_offset: 10, bottom_offset: 14 },
    Definition { name: "Blunt", pattern: "GATATC", top_offset: 3, bottom_offset: 3 },
  ])

  // The two enzymes break its top strand at the same place, and its bottom one four bases apart.
  first = planted(:circular, 5_000, [("GGTCTC", 3), ("GATATC", 10)])
  second = planted(:circular, 5_000, [("GGTCTC", 3), ("GAAATC", 10)])
  for (one, other) in spellings(first, second) {
    expect best_pair(enzymes, one, other, 100, 1) is none
  }
}

// Picks for two rings that differ in whether Strict cuts, two bases away from where Loose does.
fn overlapping_pick(shortest: Int) -> Choice? {
  enzymes = Catalog.new([
    Definition { name: "Loose", pattern: "CYCGRG", top_offset: 1, bottom_offset: 5 },
    Definition { name: "Strict", pattern: "CCCGGG", top_offset: 3, bottom_offset: 3 },
    Definition { name: "Distant", pattern: "GAATTC", top_offset: 1, bottom_offset: 5 },
  ])

  first = planted(:circular, 5_000, [("CCCGGG", 3), ("GAATTC", 2_003)])
  second = planted(:circular, 5_000, [("CTCGGG", 3), ("GAATTC", 2_003)])
  best_pair(enzymes, first.dna(), second.dna(), 100, shortest)
}

test "a sliver that's too short to see doesn't outrank long fragments" {
  choice = overlapping_pick(each(100, 3)) else panic("no pair")
  expect choice.enzymes == ("Strict", "Distant") and choice.gap == 2_998
  expect sorted_lengths(choice.first.fragments) == [1_998, 3_002]
  expect sorted_lengths(choice.second.fragments) == [5_000]
  expect choice.first.distinguishable == choice.first.fragments
  expect choice.second.distinguishable == choice.second.fragments
}

test "a piece of exactly the shortest visible length counts" {
  choice = overlapping_pick(2) else panic("no pair")
  expect choice.enzymes == ("Loose", "Strict") and choice.gap == 4_998
  expect sorted_lengths(choice.first.distinguishable + choice.second.distinguishable) == [2]
}

test "no pair will do if nothing is long enough to see" { expect overlapping_pick(5_001) is none }

test "a design has no gap if one of its strands has nothing long enough to see" {
  for (first, second) in spellings(insert(30), insert(50)) {
    choice = best_pair(opposite_overhangs(), first, second, 7, 52) else panic("no pair")
    expect choice.enzymes == ("BosI", "PaxI") and choice.gap == 7
    expect best_pair(opposite_overhangs(), first, second, 7, 53) is none
  }
}

test "a piece that's too short to see is still listed, and still hides a fragment near it" {
  enzymes = Catalog.new([
    Definition { name: "Blunt", pattern: "GATATC", top_offset: 3, bottom_offset: 3 },
    Definition { name: "BosI", pattern: "GAATTC", top_offset: 1, bottom_offset: 5 },
  ])

  first = planted(:linear, 1_000, [("GATATC", 120)]).dna()
  second = planted(:linear, 1_000, [("GATATC", 90)]).dna()
  expect best_pair(enzymes, first, second, 31, 100) is none

  choice = best_pair(enzymes, first, second, 30, 100) else panic("no pair")
  expect choice.enzymes == ("Blunt", "BosI") and choice.gap == 30
  expect sorted_lengths(choice.first.distinguishable) == [120, 880]
  expect sorted_lengths(choice.second.distinguishable) == [910]
  expect sorted_lengths(choice.second.fragments) == [90, 910]
}

test "a pair needs two enzymes" {
  expect best_pair(stock(["GATC"][..each(0, 1)]), ring([]), ring([]), 1, 1) fails TooFewEnzymes {}
}

fn expect_model_choice(
  enzymes: [Definition],
  first: Design,
  second: Design,
  resolution: Int,
  shortest: Int,
) {
  catalog = Catalog.new(enzymes)
  found = best_pair(catalog, first.dna(), second.dna(), resolution, shortest)
  ranking = model_ranking(enzymes, first, second, resolution, shortest)
  (is_uncut, negated_gap, i, j) = ranking.first() else {
    expect found is none
    return
  }

  choice = found else panic("a pair was overlooked")
  names = [enzymes[i].name, enzymes[j].name]
  expect choice.enzymes == (names[0], names[1])
  expect choice.gap == -negated_gap and choice.leaves_ring_uncut == is_uncut
  for (prediction, ours, theirs) in [
    (choice.first, first, second),
    (choice.second, second, first),
  ] {
    telling = model_distances([enzymes[i], enzymes[j]], ours, theirs, shortest)
      .filter(entry => entry.1 >= resolution)
    expect sorted_lengths(prediction.distinguishable) == telling.map(entry => entry.0)
    expect prediction.fragments == digest(catalog, ours.dna(), names).fragments
  }
}

fn expect_same_as_itself(enzymes: [Definition], design: Design, shift: Size) {
  for spelling in [design.rotated(shift), design.rotated(shift).turned()] {
    expect best_pair(Catalog.new(enzymes), design.dna(), spelling.dna(), 1, 1) is none
  }
}

type SmallResolution = Int where 1 <= it <= 6
type SmallShortest = Int where 1 <= it <= 8

test "the choice agrees with the model" (
  enzymes: [SampleEnzyme; 4],
  first: SampleDna,
  second: SampleDna,
  resolution: SmallResolution,
  shortest: SmallShortest,
) {
  expect_model_choice(
    definitions_of(enzymes),
    first.design(),
    second.design(),
    resolution,
    shortest,
  )
}

test "a design is never told from itself, from any start or strand" (
  enzymes: [SampleEnzyme; 3],
  sample: SampleDna,
  shift: u8,
) {
  expect_same_as_itself(definitions_of(enzymes), sample.design(), shift)
}

type LabResolution = Int where 1 <= it <= 60
type LabShortest = Int where 1 <= it <= 120

test "the choice for a lab's designs agrees with the model" (
  seed: u32,
  resolution: LabResolution,
  shortest: LabShortest,
) {
  lab = Lab.new(seed)
  expect_model_choice(lab.enzymes, lab.intended, lab.mistaken, resolution, shortest)
}

test "a lab's design is never told from itself" (seed: u32, shift: u16) {
  lab = Lab.new(seed)
  expect_same_as_itself(lab.enzymes, lab.intended, shift)
}

// Returns all of a choice but where its fragments start.
fn summary(choice: Choice) -> ((Text, Text), Size, Bool, List<List<Int>>) {
  listed = [choice.first, choice.second].flat_map(prediction => [
    sorted_lengths(prediction.fragments),
    sorted_lengths(prediction.distinguishable),
  ])
  (choice.enzymes, choice.gap, choice.leaves_ring_uncut, listed)
}

test "rotating either design changes neither the choice nor its lengths" (
  seed: u32,
  shift: u16,
  resolution: LabResolution,
  shortest: LabShortest,
) {
  Lab { enzymes, intended, mistaken, .. } = Lab.new(seed)
  catalog = Catalog.new(enzymes)
  expected = best_pair(catalog, intended.dna(), mistaken.dna(), resolution, shortest).map(summary)
  for (first, second) in [
    (intended.rotated(shift), mistaken),
    (intended, mistaken.rotated(shift)),
  ] {
    expect best_pair(catalog, first.dna(), second.dna(), resolution, shortest).map(summary)
      == expected
  }
}

fn expect_same_from_any_strand(
  enzymes: [Definition],
  first: Design,
  second: Design,
  resolution: Int,
  shortest: Int,
) {
  verdicts = spellings(first, second).map(((one, other)) => {
    found = best_pair(Catalog.new(enzymes), one, other, resolution, shortest)
    found.map(choice => (choice.enzymes, choice.gap, choice.leaves_ring_uncut))
  })

  for verdict in verdicts { expect verdict == verdicts[0] }
}

test "the strands that the files spell change neither the pair, its gap nor its warning" (
  enzymes: [SampleEnzyme; 4],
  first: SampleDna,
  second: SampleDna,
  resolution: SmallResolution,
  shortest: SmallShortest,
) {
  expect_same_from_any_strand(
    definitions_of(enzymes),
    first.design(),
    second.design(),
    resolution,
    shortest,
  )
}

test "a lab's designs get the same pick from any strand" (
  seed: u32,
  resolution: LabResolution,
  shortest: LabShortest,
) {
  lab = Lab.new(seed)
  expect_same_from_any_strand(lab.enzymes, lab.intended, lab.mistaken, resolution, shortest)
}
