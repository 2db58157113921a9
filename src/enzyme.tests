import ./dna { Topology }

fn cuts(pattern: Str, offsets: (i32, i32), letters: Str, topology: Topology) -> List<(Size, Size)> {
  (top_offset, bottom_offset) = offsets
  enzyme = Enzyme { name: "Test", pattern: Pattern.new(pattern), top_offset, bottom_offset }
  enzyme.cuts(Dna.new(letters, topology)).map(cut => (cut.top, cut.bottom))
}

test "a palindrome that's cut symmetrically gives one cut for each site" {
  expect cuts("GAATTC", (1, 5), "CCGAATTCCCGAATTC", :linear) == [(3, 7), (11, 15)]
}

test "a palindrome that's cut to one side is cut on both sides" {
  expect cuts("GATC", (5, 6), "AAAAGATCAAAA", :linear) == [(2, 3), (9, 10)]
}

test "a site on the bottom strand is cut in the opposite direction" {
  expect cuts("GGTCTC", (7, 11), "AAGGTCTCAAAAAAAA", :linear) == [(9, 13)]
  expect cuts("GGTCTC", (7, 11), "AAAAAAAAGAGACCAA", :linear) == [(3, 7)]
}

test "a negative offset cuts before the site" {
  expect cuts("GGC", (-1, -3), "AAAAGGCA", :linear) == [(3, 1)]
}

test "a straight molecule isn't cut unless both strands break inside it" {
  expect cuts("GGC", (3, 4), "GGCAA", :linear) == [(3, 4)]
  expect cuts("GGC", each((3, 5), (5, 3), (0, 2), (2, 0), (-1, 1), (9, 9)), "GGCAA", :linear) == []
}

test "a ring's cuts wrap around its starting point, however far away they are" {
  expect cuts("GGC", (3, 5), "GGCAA", :circular) == [(3, 0)]
  expect cuts("GGC", (-1, 12), "GGCAA", :circular) == [(4, 2)]
  expect cuts("GGC", (-2_147_483_648, 2_147_483_647), "GGCAA", :circular) == [(2, 2)]
}
