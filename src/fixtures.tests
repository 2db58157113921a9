// A gel and some lanes, for the tests of bands, gaps and margins.

import ./dna { Dna }
import ./enzyme { Cut }
import ./gel { Gel }
import ./lane { Lane }

pub const agarose = Gel { resolution: 50, percentage: 10, shortest: 200, longest: 10_000 }

pub fn straight(length: Size, cuts: [Cut]) -> Lane {
  Lane.new(Dna.new("A".repeat(length), :linear), cuts)
}

pub fn whole(length: Size) -> Lane { straight(length, []) }

pub fn two_pieces(first: Size, second: Size) -> Lane {
  straight(first + second, [Cut { top: first, bottom: first }])
}
