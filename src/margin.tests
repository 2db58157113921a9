import ./dna { Dna }
import ./enzyme { Cut }

const agarose = Gel { resolution: 50, percentage: 10, shortest: 200, longest: 10_000 }

fn straight(length: Size, cuts: [Cut]) -> Lane {
  Lane.new(Dna.new("A".repeat(length), :linear), cuts)
}

fn whole(length: Size) -> Lane { straight(length, []) }

fn two_pieces(first: Size, second: Size) -> Lane {
  straight(first + second, [Cut { top: first, bottom: first }])
}

test "a spread is a percentage of the longer length, rounded down" {
  expect agarose.margin(whole(1_000), whole(900)) == 10
  expect agarose.margin(whole(1_000), whole(891)) == 10
  expect agarose.margin(whole(890), whole(1_000)) == 11
  expect agarose.margin(whole(1_000), whole(901)) == 0
}

test "a piece needs the resolution as well as the percentage" {
  expect agarose.margin(whole(250), whole(200)) == 20
  expect agarose.margin(whole(249), whole(200)) == 0
}

test "a piece is visible from the shortest length to the longest, inclusive" {
  expect agarose.piece_margin(each(199, 10_001), whole(2_000)) == 0
  expect agarose.piece_margin(200, whole(2_000)) == 90
  expect agarose.piece_margin(10_000, whole(2_000)) == 80
}

test "a piece that can't be seen still hides one near it" {
  expect agarose.margin(whole(220), whole(190)) == 0
  expect agarose.margin(whole(10_000), whole(10_500)) == 0
}

test "the smallest spread may be from the neighbor that's farther away in bases" {
  expect agarose.piece_margin(1_000, two_pieces(800, 1_220)) == 18
  expect agarose.piece_margin(1_000, two_pieces(900, 1_110)) == 0
}

test "the resolution is needed from the nearer neighbor, even if its spread is the wider" {
  expect agarose.piece_margin(250, two_pieces(200, 301)) == 16
  expect agarose.piece_margin(250, two_pieces(201, 301)) == 0
}

test "a design's margin is the smaller of its two strands' margins" {
  // Only the shorter piece is visible, and it has 1,000 bases on one strand and 900 on the other.
  sticky =
    straight(30_000, [each(Cut { top: 1_000, bottom: 900 }, Cut { top: 900, bottom: 1_000 })])
  expect agarose.margin(sticky, whole(100)) == 88
  expect agarose.margin(whole(100), sticky) == 88
}

test "only the fragments that stand clear are listed" {
  expect agarose.clear_fragments(two_pieces(700, 4_300), whole(4_000))
    == [Fragment { start: 0, length: 700 }]
}

test "pieces of one length are one band, and lengths that differ at all are two" {
  expect agarose.band_count(two_pieces(1_000, 1_000)) == 1
  expect agarose.band_count(two_pieces(1_000, 1_001)) == 2

  // The two pieces of 300 aren't neighbors.
  cuts = [Cut { top: 300, bottom: 300 }, Cut { top: 700, bottom: 700 }]
  expect agarose.band_count(straight(1_000, cuts)) == 2
}

test "only a visible piece makes a band, even if it's an uncut molecule" {
  expect agarose.band_count(two_pieces(200, 10_000)) == 2
  expect agarose.band_count(two_pieces(199, 10_001)) == 0
  expect agarose.band_count(whole(10_000)) == 1
  expect agarose.band_count(whole(10_001)) == 0
}

test "a design has as many bands as the strand that has more" {
  // One strand has two pieces of 1,004, and the other has 1,000 and 1,008.
  uneven = each(Cut { top: 1_004, bottom: 1_000 }, Cut { top: 1_000, bottom: 1_004 })
  expect agarose.band_count(straight(2_008, [uneven])) == 2

  // The strands' lengths aren't pooled, or this would have four.
  expect agarose.band_count(straight(3_000, [Cut { top: 1_000, bottom: 1_004 }])) == 2
}
