import /restriction { screen }
import /src/catalog { Catalog, Definition }
import /src/dna { Dna, Topology }
import /src/gel { Gel }
import /src/suggestion { NoMistakes, Suggestion }
import ./helpers { insert, opposite_overhangs, planted, sorted_lengths }
import ./model { Design }

const usual = Gel { resolution: 50, percentage: 10, shortest: 200, longest: 10_000 }

// Each of these cuts bluntly in the middle of its palindrome.
table Cutter | label: Str | pattern: Str {
  idle       | "Idle"     | "ggcgcc"
  far        | "Far"      | "gatatc"
  near       | "Near"     | "cccggg"
  inner      | "Inner"    | "cagctg"
}

fn stock(cutters: [Cutter] = Cutter.all) -> Catalog {
  Catalog.new(cutters.map(cutter => Definition {
    name: cutter.label,
    pattern: cutter.pattern,
    top_offset: 3,
    bottom_offset: 3,
  }))
}

fn three_enzymes() -> Catalog { stock([:far, :near, :inner]) }

// Returns a design that's all A's, but for sites that cut at these positions.
fn with_sites(topology: Topology, length: Size, sites: [(Cutter, Size)]) -> Design {
  planted(topology, length, sites.map(((cutter, position)) => (cutter.pattern, position)))
}

fn ring(length: Size, sites: [(Cutter, Size)]) -> Dna { with_sites(:circular, length, sites).dna() }

// Returns a straight design that Far cuts at these positions.
fn cut_by_far(length: Size, positions: [Size]) -> Dna {
  with_sites(:linear, length, positions.map(position => (Cutter.far, position))).dna()
}

fn plasmid(inner: Size) -> Design {
  with_sites(:circular, 5_000, [(:far, 1_000), (:near, 3_500), (:inner, inner)])
}

// A test that calls this runs once for each strand that the design could be written from.
fn either_strand(design: Design) -> Dna { each(design, design.turned()).dna() }

fn empty_ring() -> Dna { ring(4_000, [(:far, 1_000), (:near, 3_500)]) }

// Writes each suggestion as its enzymes, each mistake's margin, its own margin and any warnings.
fn rows(suggestions: [Suggestion]) -> List<Text> {
  suggestions.map(suggestion => {
    names = suggestion.enzymes.join(" + ")
    margins = suggestion.verdicts.map(verdict => verdict.margin)
    uncut = if suggestion.leaves_ring_uncut { " uncut" } else { "" }
    blank = if suggestion.leaves_blank_lane { " blank" } else { "" }
    "{names} {margins} {suggestion.margin}{uncut}{blank}"
  })
}

test "digests rank by what they catch, then by cutting every ring, margin and catalog order" {
  found = screen(stock(), plasmid(4_200).dna(), [plasmid(4_800).dna(), empty_ring()], usual, 10)
  expect rows(found) == [
    "Near + Inner [46, 82] 46",
    "Far + Inner [33, 55] 33",
    "Far + Near [0, 40] 40",
    "Far [0, 20] 20",
    "Near [0, 20] 20",
    "Inner [0, 20] 20 uncut",
  ]

  (flipped, empty) = (found[0].verdicts[0], found[0].verdicts[1])
  expect sorted_lengths(found[0].fragments) == [700, 4_300]
  expect sorted_lengths(flipped.fragments) == [1_300, 3_700]
  expect flipped.distinguishable == flipped.fragments
  expect flipped.intended_distinguishable == found[0].fragments
  expect sorted_lengths(empty.fragments) == [4_000] and empty.distinguishable == []
  expect sorted_lengths(empty.intended_distinguishable) == [700]
}

test "only as many are suggested as are wanted, with the mistakes in the order given" {
  (intended, flipped) = (plasmid(4_200).dna(), plasmid(4_800).dna())
  expect rows(screen(stock(), intended, [flipped, empty_ring()], usual, 2))
    == ["Near + Inner [46, 82] 46", "Far + Inner [33, 55] 33"]
  expect rows(screen(stock(), intended, [empty_ring(), flipped], usual, 2))
    == ["Near + Inner [82, 46] 46", "Far + Inner [55, 33] 33"]
}

test "a mistake that's the intended design is always missed" {
  (intended, same) = (plasmid(4_200).dna(), plasmid(4_200).rotated(1_001).turned().dna())
  expect rows(screen(stock(), intended, [same, plasmid(4_800).dna()], usual, 10))
    == ["Near + Inner [0, 46] 46", "Far + Inner [0, 33] 33"]
  expect screen(stock(), intended, [same], usual, 10) == []
}

test "catching more mistakes outranks cutting every ring" {
  intended = ring(5_000, [(:far, 1_000), (:far, 3_500), (:inner, 1_100), (:inner, 3_400)])
  mistakes = [5_000, 4_000].map(length => ring(length, [(:far, 1_000), (:far, 3_500)]))
  expect rows(screen(stock(), intended, mistakes, usual, 10))
    == ["Inner [54, 42] 42 uncut", "Far [0, 40] 40", "Far + Inner [0, 34] 34"]
}

test "exactly the resolution and the percentage are enough, even with a catalog of one" {
  enzymes = if each(true, false) { stock() } else { stock([:far]) }
  intended = cut_by_far(4_000, [1_000])
  mistakes = [cut_by_far(3_900, [900]), cut_by_far(3_901, [901])]
  expect rows(screen(enzymes, intended, mistakes, Gel { ..usual, resolution: each(50, 100) }, 10))
    == ["Far [10, 0] 10"]
  expect screen(enzymes, intended, mistakes, Gel { ..usual, resolution: 101 }, 10) == []
  expect rows(screen(enzymes, intended, mistakes, Gel { ..usual, percentage: 9 }, 10))
    == ["Far [10, 9] 9"]
}

test "a piece that's too long to see is listed, and hides one near it, but tells nothing" {
  intended = cut_by_far(11_000, [1_000])
  mistakes = [cut_by_far(21_000, [1_000]), cut_by_far(11_500, [1_000])]
  found = screen(stock(), intended, mistakes, usual, 10)
  expect rows(found) == ["Far [50, 0] 50"]

  caught = found[0].verdicts[0]
  expect sorted_lengths(caught.intended_distinguishable) == [10_000]
  expect sorted_lengths(caught.fragments) == [1_000, 20_000] and caught.distinguishable == []
  expect screen(stock(), intended, mistakes, Gel { ..usual, longest: 9_999 }, 10) == []
}

const fine = Gel { resolution: 7, percentage: 10, shortest: 1, longest: 1_000 }

test "overhangs give the same margins, whichever strand each design is written from" {
  intended = either_strand(insert(30))
  mistakes = [either_strand(insert(50)), either_strand(insert(200))]
  expect rows(screen(opposite_overhangs(), intended, mistakes, fine, 10))
    == ["PaxI [20, 73] 20", "BosI [16, 67] 16", "BosI + PaxI [13, 77] 13"]
  expect rows(screen(opposite_overhangs(), intended, mistakes, Gel { ..fine, resolution: 8 }, 10))
    == ["PaxI [20, 73] 20", "BosI [16, 67] 16", "BosI + PaxI [0, 77] 77"]
}

test "a missed mistake has no distinguishable fragment, even if its top strand has a clear one" {
  mistakes = [insert(50).dna(), insert(200).dna()]
  caught = screen(opposite_overhangs(), insert(30).dna(), mistakes, fine, 10)[2].verdicts[0]
  expect sorted_lengths(caught.distinguishable) == [60]

  coarser = Gel { ..fine, resolution: 8 }
  missed = screen(opposite_overhangs(), insert(30).dna(), mistakes, coarser, 10)[2].verdicts[0]
  expect sorted_lengths(missed.fragments) == [21, 41, 60]
  expect missed.distinguishable == [] and missed.intended_distinguishable == []
}

test "one enzyme comes before two that do no better, wherever it is in the catalog" {
  intended = ring(5_000, [(:far, 1_000), (:inner, 1_006)])
  shorter = ring(2_500, [(:far, 1_000), (:inner, 1_006)])
  expect rows(screen(stock([:far, :inner]), intended, [shorter], usual, 10))
    == ["Far [50] 50", "Inner [50] 50", "Far + Inner [50] 50"]
}

test "an enzyme that cuts only a mistake is tried, and one that cuts nothing isn't" {
  (intended, mistakes) = (ring(5_000, []), [ring(4_000, [(:near, 100)])])
  expect rows(screen(stock(), intended, mistakes, usual, 10)) == ["Near [20] 20 uncut"]
  expect screen(stock(Cutter.all[..each(0, 1, 2)]), intended, mistakes, usual, 10) == []
}

test "a screen needs a mistake" {
  expect screen(stock(), empty_ring(), [], usual, 10) fails NoMistakes {}
}

test "a band limit takes out the crowded digests, which use up none of those wanted" {
  intended =
    ring(6_000, [(:far, 1_000), (:near, 4_500), (:inner, 1_300), (:inner, 1_800), (:inner, 2_600)])
  mistakes = [ring(5_000, [(:far, 1_000), (:near, 3_500), (:inner, 1_300), (:inner, 1_600)])]
  all = screen(three_enzymes(), intended, mistakes, usual, 10)
  expect rows(all) == [
    "Inner [62] 62",
    "Far + Inner [62] 62",
    "Near + Inner [57] 57",
    "Far + Near [28] 28",
    "Far [16] 16",
    "Near [16] 16",
  ]

  lanes = all.map(one => [one.fragments, one.verdicts[0].fragments].map(sorted_lengths))
  expect lanes.map(both => "{both[0]} {both[1]}") == [
    "[500, 800, 4700] [300, 4700]",
    "[300, 500, 800, 4400] [300, 300, 4400]",
    "[500, 800, 1900, 2800] [300, 1900, 2800]",
    "[2500, 3500] [2500, 2500]",
    "[6000] [5000]",
    "[6000] [5000]",
  ]

  expect screen(three_enzymes(), intended, mistakes, usual, 10, 4) == all
  expect screen(three_enzymes(), intended, mistakes, usual, 10, 3)
    == [all[0], all[3], all[4], all[5]]
  expect screen(three_enzymes(), intended, mistakes, usual, 2, 2) == [all[3], all[4]]
  expect screen(three_enzymes(), intended, mistakes, usual, 10, 1) == [all[4], all[5]]
}

test "fragments of one length are one band, and those a base apart are two" {
  sites: List<Size> = [1_000, 2_000, 3_000]
  mistakes = [cut_by_far(4_000, [2_000])]
  found = screen(three_enzymes(), cut_by_far(4_000, sites), mistakes, usual, 10, 1)
  expect rows(found) == ["Far [50] 50"]
  expect sorted_lengths(found[0].fragments) == [1_000, 1_000, 1_000, 1_000]

  longer = cut_by_far(4_001, sites)
  expect screen(three_enzymes(), longer, mistakes, usual, 10, 1) == []
  expect rows(screen(three_enzymes(), longer, mistakes, usual, 10, 2)) == ["Far [50] 50"]
}

test "a fragment that can't be seen makes no band, and is still listed" {
  (intended, mistakes) = (cut_by_far(11_200, [199, 1_199]), [cut_by_far(2_000, [])])
  found = screen(three_enzymes(), intended, mistakes, usual, 10, 1)
  expect rows(found) == ["Far [50] 50"]
  expect sorted_lengths(found[0].fragments) == [199, 1_000, 10_001]

  wider = each(Gel { ..usual, shortest: 199 }, Gel { ..usual, longest: 10_001 })
  expect screen(three_enzymes(), intended, mistakes, wider, 10, 1) == []
}

test "a mistake crowds a digest whether it's caught or missed" {
  (intended, caught) = (cut_by_far(3_000, [1_000]), cut_by_far(3_000, [1_500]))
  missed = cut_by_far(4_020, [1_000, 3_000])
  expect rows(screen(three_enzymes(), intended, [caught, missed], usual, 10, 3))
    == ["Far [33, 0] 33"]
  expect screen(three_enzymes(), intended, [caught, missed], usual, 10, 2) == []
  expect rows(screen(three_enzymes(), intended, [caught], usual, 10, 2)) == ["Far [33] 33"]

  // With their roles swapped, it's only the caught mistake that has two bands.
  expect rows(screen(three_enzymes(), caught, [intended], usual, 10, 2)) == ["Far [33] 33"]
  expect screen(three_enzymes(), caught, [intended], usual, 10, 1) == []
}

test "a pair may be suggested though each of its enzymes is crowded alone" {
  intended = with_sites(:linear, 3_000, [(:far, 1_000), (:near, 2_000)]).dna()
  expect rows(screen(three_enzymes(), intended, [cut_by_far(3_000, [])], usual, 10, 1))
    == ["Far + Near [66] 66"]
}

test "a design that's crowded on one strand is crowded whichever strand it's written from" {
  // BosI leaves two pieces of 1,000 on one strand, and 1,004 and 996 on the other.
  design = planted(:linear, 2_000, [("GAATTC", 1_002)])
  (sticky, uncut) = (either_strand(design), cut_by_far(2_000, []))
  (intended, mistake) = each((sticky, uncut), (uncut, sticky))
  expect screen(opposite_overhangs(), intended, [mistake], usual, 10, 1) == []
  expect rows(screen(opposite_overhangs(), intended, [mistake], usual, 10, 2)) == ["BosI [50] 50"]
}

test "a blank lane is marked, only if it's the intended design's, and ranks no lower" {
  intended = ring(12_000, [(:far, 1_000), (:near, 3_000), (:near, 7_000)])
  mistake = ring(12_000, [(:far, 1_000), (:far, 2_000), (:near, 3_000), (:near, 8_000)])
  expect rows(screen(three_enzymes(), intended, [mistake], usual, 10))
    == ["Far [91] 91 blank", "Far + Near [50] 50", "Near [20] 20"]
  expect rows(screen(three_enzymes(), intended, [mistake], usual, 10, 1)) == ["Far [91] 91 blank"]

  unmarked: List<Text> = ["Far [91] 91", "Far + Near [50] 50", "Near [20] 20"]
  expect rows(screen(three_enzymes(), intended, [mistake], Gel { ..usual, longest: 12_000 }, 10))
    == unmarked
  expect rows(screen(three_enzymes(), mistake, [intended], usual, 10)) == unmarked
}

test "a lane is blank if its pieces are all too short to see" {
  (intended, mistakes) = (cut_by_far(300, [150]), [cut_by_far(300, [])])
  expect rows(screen(three_enzymes(), intended, mistakes, usual, 10)) == ["Far [50] 50 blank"]
  expect rows(screen(three_enzymes(), intended, mistakes, Gel { ..usual, shortest: 150 }, 10))
    == ["Far [50] 50"]
}

test "an uncut ring that's too long to see has both warnings" {
  mistakes = [ring(12_000, [(:far, 1_000), (:far, 2_000)])]
  expect rows(screen(three_enzymes(), ring(12_000, []), mistakes, usual, 10))
    == ["Far [91] 91 uncut blank"]
}

test "a lane that's blank on one strand is marked whichever strand the design is written from" {
  // BosI leaves 100 and 200 on one strand, and 104 and 196 on the other.
  enzymes =
    Catalog.new([Definition { name: "BosI", pattern: "GAATTC", top_offset: 1, bottom_offset: 5 }])
  design = planted(:linear, 300, [("GAATTC", 102)])
  (intended, mistakes) = (either_strand(design), [cut_by_far(2_000, [])])
  expect rows(screen(enzymes, intended, mistakes, usual, 10)) == ["BosI [90] 90 blank"]
  expect rows(screen(enzymes, intended, mistakes, Gel { ..usual, shortest: 196 }, 10))
    == ["BosI [90] 90"]
}
