// What a screen returns, and the limits that its caller puts on that.

import ./fragments { Fragment }

// The most suggestions that a screen should return.
pub type SuggestionCount = Int where it >= 1, "the count of suggestions has to be at least 1"

// The most bands that a suggestion may give any one design.
pub type BandLimit = Int where it >= 1, "the band limit has to be at least 1"

// What a digest shows of one mistake. All the fragments are the top strand's, in order of position.
pub data Verdict {
  // A percentage, which is 0 if the mistake is missed.
  margin: Size,
  // The mistake's fragments.
  fragments: List<Fragment>,
  // Those that stand clear of the intended design's pieces. A missed mistake has none.
  distinguishable: List<Fragment>,
  // The intended design's fragments that stand clear of this mistake's pieces, or none if it's
  // missed.
  intended_distinguishable: List<Fragment>,
}

// A digest that catches at least one mistake.
pub data Suggestion {
  // One name or two, in the catalog's order.
  enzymes: List<Text>,
  // The smallest margin among the mistakes that it catches.
  margin: Size,
  // True if it doesn't cut one of the rings, which then won't run as its length suggests.
  leaves_ring_uncut: Bool,
  // True if either strand of the intended design has no visible piece, so that a correct clone may
  // look like a failed prep.
  leaves_blank_lane: Bool,
  // The pieces of the intended design's top strand, in order of position.
  fragments: List<Fragment>,
  // One for each mistake, in the order given.
  verdicts: List<Verdict>,
}

// A screen needs at least one mistake.
pub data NoMistakes {}

NoMistakes is Shown {
  fn text(self) -> Text { "a screen needs at least one mistake" }
}
