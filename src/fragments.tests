import ./dna { Topology }

// Splits ten bases, and returns each fragment's start and length.
fn pieces(topology: Topology, breaks: [Size]) -> List<(Size, Size)> {
  split(Dna.new("ACGTACGTAC", topology), breaks).map(fragment => (fragment.start, fragment.length))
}

test "an uncut molecule is one fragment" { expect pieces(each(Topology.all), []) == [(0, 10)] }

test "one break opens a ring, and splits a straight molecule in two" {
  expect pieces(:circular, [3]) == [(3, 10)]
  expect pieces(:linear, [3]) == [(0, 3), (3, 7)]
}

test "a ring's last fragment runs across its starting point" {
  expect pieces(:circular, [3, 9]) == [(3, 6), (9, 4)]
  expect pieces(:circular, [0, 9]) == [(0, 9), (9, 1)]
}

test "breaks may repeat and come in any order" {
  expect pieces(:linear, [7, 2, 7, 2]) == [(0, 2), (2, 5), (7, 3)]
}
