// What someone who reads the gel relies on, stated from a suggestion's own lists and not from the
// rule for margins, and the proof that a true account of a digest gives it.

import /src/catalog { has_distinct_names }
import /src/digestion { are_fragments }
import /src/dna { Dna }
import /src/enzyme { Enzyme }
import /src/fragments { Fragment, end_of, lengths, tiles }
import /src/gel { Gel }
import /src/suggestion { Suggestion, Verdict }
import ./catching { has_clear_piece, is_clear_by, is_spread, margin_of }
import ./crowding { Bands, crowds }
import ./pieces { fragments_are_pieces, has_piece }
import ./shortlist { Place, Screen, Shortlist, lists_fragments }

// Says whether every design's fragments add up, a good clone shows a band unless there's a warning,
// some mistake is caught, and each verdict is borne out.
pub spec fn is_readable(suggestion: Suggestion, intended: Dna, mistakes: [Dna], gel: Gel) -> Bool {
  adds_up(suggestion.fragments, intended)
    and (suggestion.leaves_blank_lane or shows_a_band(suggestion.fragments, gel))
    and suggestion.verdicts.size == mistakes.size
    and (any verdict in suggestion.verdicts { verdict.margin > 0 })
    and every at in 0..mistakes.size {
      adds_up(suggestion.verdicts[at].fragments, mistakes[at])
        and is_borne_out(suggestion.verdicts[at], suggestion.fragments, gel)
    }
}

pub spec fn adds_up(fragments: [Fragment], dna: Dna) -> Bool {
  fragments.sum(fragment => fragment.length) == dna.bases.size
    and every fragment in fragments { fragment.length > 0 }
}

pub spec fn shows_a_band(fragments: [Fragment], gel: Gel) -> Bool {
  any fragment in fragments { gel.shortest <= fragment.length <= gel.longest }
}

// A mistake is called caught exactly when there's a band to look for, and each such band can be
// seen.
pub spec fn is_borne_out(verdict: Verdict, intended: [Fragment], gel: Gel) -> Bool {
  (verdict.margin > 0) == (verdict.distinguishable.size + verdict.intended_distinguishable.size > 0)
    and can_be_seen(verdict.distinguishable, verdict.fragments, intended, gel)
    and can_be_seen(verdict.intended_distinguishable, intended, verdict.fragments, gel)
}

pub spec fn can_be_seen(
  marked: [Fragment],
  ours: [Fragment],
  theirs: [Fragment],
  gel: Gel,
) -> Bool {
  every fragment in marked {
    ours.has(fragment)
      and gel.shortest <= fragment.length <= gel.longest
      and every other in theirs {
        (fragment.length - other.length).abs() >= gel.resolution
          and is_spread(fragment.length, other.length, gel.percentage)
      }
  }
}

pub spec fn has_no_repeats(found: [Suggestion]) -> Bool {
  every later in 0..found.size {
    every earlier in 0..later { found[earlier].enzymes != found[later].enzymes }
  }
}

// Says whether no design's listed fragments show more bands than the limit.
pub spec fn keeps_band_limit(suggestion: Suggestion, gel: Gel, limit: Int) -> Bool {
  has_few_bands(suggestion.fragments, gel, limit)
    and every verdict in suggestion.verdicts { has_few_bands(verdict.fragments, gel, limit) }
}

// Says whether nobody could point to more than `limit` different lengths among the visible
// fragments.
pub spec fn has_few_bands(fragments: [Fragment], gel: Gel, limit: Int) -> Bool {
  opaque
  every bands: Bands {
    if are_seen(bands.lengths, fragments, gel) { bands.lengths.size <= limit }
  }
}

pub spec fn are_seen(seen: [Size], fragments: [Fragment], gel: Gel) -> Bool {
  seen.all_distinct(length => length) and every length in seen {
    lengths(fragments).has(length) and gel.shortest <= length <= gel.longest
  }
}

pub proof fn answer_is_readable(question: Screen, found: [Suggestion], count: Int) {
  require has_distinct_names(question.enzymes), question.has_answer(found, count)
  claim has_no_repeats(found)
  claim every suggestion in found {
    is_readable(suggestion, question.intended, question.mistakes, question.gel)
  }

  prove every list: Shortlist {
    if question.is_best(list.places, count) and question.describes_all(found, list.places) {
      has_no_repeats(found) and every at in 0..found.size {
        is_readable(found[at], question.intended, question.mistakes, question.gel)
      }
    }
  } by {
    prove every at in 0..found.size {
      is_readable(found[at], question.intended, question.mistakes, question.gel)
    } by {
      suggestion_is_readable(question, found[at], list.places[at])
    }
  }
}

proof fn suggestion_is_readable(question: Screen, suggestion: Suggestion, place: Place) {
  require question.is_earned(place), question.describes(suggestion, place)
  claim is_readable(suggestion, question.intended, question.mistakes, question.gel)

  pair = question.pair(place.i, place.j)
  tiles_add_up(suggestion.fragments, question.intended)
  fragments_are_pieces(suggestion.fragments, pair, question.intended, :top)
  prove suggestion.leaves_blank_lane or shows_a_band(suggestion.fragments, question.gel)
  prove any margin in question.margins(pair) { margin > 0 }

  prove every at in 0..question.mistakes.size {
    adds_up(suggestion.verdicts[at].fragments, question.mistakes[at])
      and is_borne_out(suggestion.verdicts[at], suggestion.fragments, question.gel)
  } by {
    // The mistake's fragments add up for the same reason as the intended design's.
    tiles_add_up(suggestion.verdicts[at].fragments, question.mistakes[at])
    verdict_is_borne_out(
      suggestion.verdicts[at],
      suggestion.fragments,
      pair,
      question.intended,
      question.mistakes[at],
      question.gel,
    )
  }
}

proof fn verdict_is_borne_out(
  verdict: Verdict,
  fragments: [Fragment],
  pair: [Enzyme],
  intended: Dna,
  mistake: Dna,
  gel: Gel,
) {
  require verdict.margin == margin_of(pair, intended, mistake, gel),
    are_fragments(fragments, pair, intended, :top)
  require lists_fragments(verdict, fragments, pair, intended, mistake, gel)
  claim is_borne_out(verdict, fragments, gel)

  fragments_are_pieces(fragments, pair, intended, :top)
  fragments_are_pieces(verdict.fragments, pair, mistake, :top)
  prove every other in fragments { has_piece(pair, intended, other.length) }
  prove every other in verdict.fragments { has_piece(pair, mistake, other.length) }
  prove can_be_seen(verdict.distinguishable, verdict.fragments, fragments, gel)
  prove can_be_seen(verdict.intended_distinguishable, fragments, verdict.fragments, gel)
  if verdict.margin > 0 {
    has_clear_fragment(fragments, pair, intended, mistake, gel, verdict.margin)
    has_clear_fragment(verdict.fragments, pair, mistake, intended, gel, verdict.margin)
    prove verdict.distinguishable.size + verdict.intended_distinguishable.size > 0
  } else {
    prove if verdict.distinguishable.size > 0 {
      verdict.distinguishable.has(verdict.distinguishable[0])
    }

    prove if verdict.intended_distinguishable.size > 0 {
      verdict.intended_distinguishable.has(verdict.intended_distinguishable[0])
    }
  }
}

// A piece that's clear by a mistake's margin is also clear by the gel's own percentage.
proof fn has_clear_fragment(
  fragments: [Fragment],
  pair: [Enzyme],
  ours: Dna,
  theirs: Dna,
  gel: Gel,
  margin: Int,
) {
  require are_fragments(fragments, pair, ours, :top), margin >= gel.percentage
  claim if has_clear_piece(pair, ours, :top, theirs, gel, margin) {
    any fragment in fragments {
      is_clear_by(fragment.length, pair, theirs, gel, gel.percentage)
    }
  }

  fragments_are_pieces(fragments, pair, ours, :top)
  prove every length: Size {
    every other: Size {
      if is_spread(length, other, margin) { is_spread(length, other, gel.percentage) }
    }
  }
}

proof fn tiles_add_up(fragments: [Fragment], dna: Dna) {
  require tiles(fragments, dna.bases.size)
  claim adds_up(fragments, dna)

  prove every count in 1..=fragments.size {
    fragments[..count].sum(fragment => fragment.length)
      == end_of(fragments[count - 1]) - fragments[0].start
  }
}

pub proof fn answer_keeps_band_limit(
  question: Screen,
  found: [Suggestion],
  count: Int,
  limit: Int,
) {
  require question.has_answer(found, count), question.band_limit is some(most) and most == limit
  claim every suggestion in found { keeps_band_limit(suggestion, question.gel, limit) }

  prove every list: Shortlist {
    if question.is_best(list.places, count) and question.describes_all(found, list.places) {
      every at in 0..found.size { keeps_band_limit(found[at], question.gel, limit) }
    }
  } by {
    prove every at in 0..found.size { keeps_band_limit(found[at], question.gel, limit) } by {
      suggestion_keeps_band_limit(question, found[at], list.places[at], limit)
    }
  }
}

proof fn suggestion_keeps_band_limit(
  question: Screen,
  suggestion: Suggestion,
  place: Place,
  limit: Int,
) {
  require question.is_earned(place), question.describes(suggestion, place)
  require question.band_limit is some(most) and most == limit
  claim keeps_band_limit(suggestion, question.gel, limit)

  pair = question.pair(place.i, place.j)

  // The digest isn't crowded, so the intended design's listed strand is within the limit.
  uncrowded_has_few_bands(suggestion.fragments, pair, question.intended, question.gel, limit)

  // The same goes for each mistake, whether it's caught or missed.
  prove every at in 0..question.mistakes.size {
    has_few_bands(suggestion.verdicts[at].fragments, question.gel, limit)
  } by {
    uncrowded_has_few_bands(
      suggestion.verdicts[at].fragments,
      pair,
      question.mistakes[at],
      question.gel,
      limit,
    )
  }
}

proof fn uncrowded_has_few_bands(
  fragments: [Fragment],
  pair: [Enzyme],
  dna: Dna,
  gel: Gel,
  limit: Int,
) {
  require are_fragments(fragments, pair, dna, :top), not crowds(pair, dna, gel, limit)
  claim has_few_bands(fragments, gel, limit)

  fragments_are_pieces(fragments, pair, dna, :top)
}
