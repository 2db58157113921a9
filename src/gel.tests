import ./enzyme { Cut }
import ./fixtures { agarose, straight, two_pieces, whole }

test "pieces of one length are one band, and lengths that differ at all are two" {
  expect agarose.band_count(two_pieces(1_000, 1_000)) == 1
  expect agarose.band_count(two_pieces(1_000, 1_001)) == 2

  // The two pieces of 300 aren't neighbors.
  cuts = [Cut { top: 300, bottom: 300 }, Cut { top: 700, bottom: 700 }]
  expect agarose.band_count(straight(1_000, cuts)) == 2
}

test "only a visible piece makes a band, even if it's an uncut molecule" {
  expect agarose.band_count(two_pieces(200, 10_000)) == 2
  expect agarose.band_count(two_pieces(199, 10_001)) == 0
  expect agarose.band_count(whole(10_000)) == 1
  expect agarose.band_count(whole(10_001)) == 0
}

test "a design has as many bands as the strand that has more" {
  // One strand has two pieces of 1,004, and the other has 1,000 and 1,008.
  uneven = each(Cut { top: 1_004, bottom: 1_000 }, Cut { top: 1_000, bottom: 1_004 })
  expect agarose.band_count(straight(2_008, [uneven])) == 2

  // The strands' lengths aren't pooled, or this would have four.
  expect agarose.band_count(straight(3_000, [Cut { top: 1_000, bottom: 1_004 }])) == 2
}
