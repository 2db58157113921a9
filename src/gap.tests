import ./enzyme { Cut }
import ./fixtures { straight }

// Returns the lane of a straight molecule that's cut bluntly into these lengths.
fn lane_of(lengths: [Size]) -> Lane {
  var cuts = List<Cut>(), total = 0
  for length in lengths {
    if total > 0 { cuts.push(Cut { top: total, bottom: total }) }
    total += length
  }

  straight(total, cuts)
}

fn telling(first: [Size], second: [Size], resolution: Resolution) -> List<Size> {
  telling_fragments(lane_of(first), lane_of(second), resolution, 1).map(fragment => fragment.length)
}

test "a difference of exactly the resolution can be seen, and one base less can't" {
  expect telling([100, 300], [120, 280], 20) == [100, 300]
  expect telling([100, 300], [120, 280], 21) == []
}

test "a fragment has to be apart from its neighbors on both sides" {
  expect telling([200], [100, 205], 10) == []
  expect telling([200], [195, 300], 10) == []
  expect telling([200], [190, 210], 10) == [200]
}

test "two fragments of one length look like one" {
  expect widest_gap(lane_of([100, 100, 50]), lane_of([50, 100]), 1) == 0
}

test "the widest gap may be in either lane" {
  expect widest_gap(lane_of([100, 500]), lane_of([110]), 1) == 390
  expect widest_gap(lane_of([110]), lane_of([100, 500]), 1) == 390
}

test "an overhang doesn't tell a molecule from itself turned over" {
  written = straight(100, [Cut { top: 10, bottom: 14 }])
  turned = straight(100, [Cut { top: 86, bottom: 90 }])
  expect widest_gap(written, turned, 1) == 0
}
