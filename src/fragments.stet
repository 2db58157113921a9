// Splits a strand into fragments at the places where it's broken.

import ./dna { Dna }

// A piece of a strand. A ring's last fragment may run on past the starting point.
pub data Fragment { start: Size, length: Size }

// Returns the fragments in order of position. The breaks may be in any order, and may repeat.
pub fn split(dna: Dna, breaks: [Size]) -> List<Fragment> {
  proved require every position in breaks { position < dna.bases.size }

  claim result.sum(fragment => fragment.length) == dna.bases.size
  claim is_split(result, dna, breaks)

  var starts = copy breaks
  if dna.topology is :linear or breaks.is_empty() { starts.push(0) }
  starts.sort()
  starts.dedup()
  between(starts, dna.bases.size)
}

// Says whether the fragments start at the breaks and nowhere else, except that a straight molecule
// has an end at position 0, and an uncut ring is said to begin there.
pub spec fn is_split(fragments: [Fragment], dna: Dna, breaks: [Size]) -> Bool {
  starts_at_zero = dna.topology is :linear or breaks.is_empty()
  tiles(fragments, dna.bases.size) and every position: Size {
    starts_at(fragments, position) == (breaks.has(position) or (position == 0 and starts_at_zero))
  }
}

pub spec fn lengths(fragments: [Fragment]) -> List<Int> {
  fragments.map(fragment => fragment.length)
}

pub spec fn starts_at(fragments: [Fragment], position: Int) -> Bool {
  any fragment in fragments { fragment.start == position }
}

// Says whether the fragments cover a strand exactly once: none is empty, each ends where the next
// begins, and the last ends one full length after the first begins.
pub spec fn tiles(fragments: [Fragment], size: Int) -> Bool {
  fragments.size > 0
    and (every fragment in fragments { fragment.length > 0 and fragment.start < size })
    and (every at in 1..fragments.size { fragments[at].start == end_of(fragments[at - 1]) })
    and end_of(fragments[fragments.size - 1]) == fragments[0].start + size
}

pub spec fn end_of(fragment: Fragment) -> Int { fragment.start + fragment.length }

pub proof fn starts_rise(fragments: [Fragment], size: Int) {
  require tiles(fragments, size)
  claim every j in 0..fragments.size {
    every i in 0..j { fragments[i].start < fragments[j].start }
  }
}

fn between(starts: [Size], size: Size) -> List<Fragment> {
  require starts.size > 0
  proved require every start in starts { start < size }
  proved require every at in 1..starts.size { starts[at - 1] < starts[at] }

  claim result.sum(fragment => fragment.length) == size
  claim tiles(result, size)
  claim result.size == starts.size and every at in 0..starts.size { result[at].start == starts[at] }

  var fragments = List<Fragment>()
  for at in 1..starts.size {
    invariant fragments.sum(fragment => fragment.length) == starts[at - 1] - starts[0]

    fragments.push(Fragment { start: starts[at - 1], length: starts[at] - starts[at - 1] })
  }

  last = starts[starts.size - 1]
  fragments.push(Fragment { start: last, length: size - last + starts[0] })
  fragments
}
