import ./enzyme { Cut }
import ./fixtures { agarose, straight, two_pieces, whole }

test "a spread is a percentage of the longer length, rounded down" {
  expect mistake_margin(whole(1_000), whole(900), agarose) == 10
  expect mistake_margin(whole(1_000), whole(891), agarose) == 10
  expect mistake_margin(whole(890), whole(1_000), agarose) == 11
  expect mistake_margin(whole(1_000), whole(901), agarose) == 0
}

test "a piece needs the resolution as well as the percentage" {
  expect mistake_margin(whole(250), whole(200), agarose) == 20
  expect mistake_margin(whole(249), whole(200), agarose) == 0
}

test "a piece is visible from the shortest length to the longest, inclusive" {
  expect piece_margin(each(199, 10_001), whole(2_000), agarose) == 0
  expect piece_margin(200, whole(2_000), agarose) == 90
  expect piece_margin(10_000, whole(2_000), agarose) == 80
}

test "a piece that can't be seen still hides one near it" {
  expect mistake_margin(whole(220), whole(190), agarose) == 0
  expect mistake_margin(whole(10_000), whole(10_500), agarose) == 0
}

test "the smallest spread may be from the neighbor that's farther away in bases" {
  expect piece_margin(1_000, two_pieces(800, 1_220), agarose) == 18
  expect piece_margin(1_000, two_pieces(900, 1_110), agarose) == 0
}

test "the resolution is needed from the nearer neighbor, even if its spread is the wider" {
  expect piece_margin(250, two_pieces(200, 301), agarose) == 16
  expect piece_margin(250, two_pieces(201, 301), agarose) == 0
}

test "a design's margin is the smaller of its two strands' margins" {
  // Only the shorter piece is visible, and it has 1,000 bases on one strand and 900 on the other.
  sticky =
    straight(30_000, [each(Cut { top: 1_000, bottom: 900 }, Cut { top: 900, bottom: 1_000 })])
  expect mistake_margin(sticky, whole(100), agarose) == 88
  expect mistake_margin(whole(100), sticky, agarose) == 88
}

test "only the fragments that stand clear are listed" {
  expect clear_fragments(two_pieces(700, 4_300), whole(4_000), agarose)
    == [Fragment { start: 0, length: 700 }]
}
