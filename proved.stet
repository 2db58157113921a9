// Rules that span several calls of the library.

import ./restriction { best_pair, digest, screen }
import ./spec/catching { margin_of }
import ./spec/gaps { tells_apart }
import ./spec/meaning { calls_for, cuts_as_defined }
import ./spec/molecule { is_same_molecule, molecules_look_alike }
import ./spec/pieces { looks_alike }
import ./spec/ranking { Question, answers_agree, is_same_choice }
import ./spec/reading {
  answer_is_readable, answer_keeps_band_limit, has_no_repeats, is_readable, keeps_band_limit,
}
import ./spec/rewriting { is_same_suggestion, same_molecule_is_missed, screens_agree }
import ./spec/rotation { digests_agree, is_rotation }
import ./spec/shortlist { Screen }
import ./spec/thinning { is_thinned, limit_thins }
import ./src/catalog { Catalog, Definition }
import ./src/dna { Dna }
import ./src/enzyme { Cut }
import ./src/fragments { lengths }
import ./src/gel { Gel, Resolution, VisibleLength }
import ./src/suggestion { BandLimit, SuggestionCount }

// The cuts that are listed under a name are exactly those that its definition's text calls for.
pub proof fn cuts_follow_the_definitions(definitions: [Definition], dna: Dna, names: [Text]) {
  claim if Catalog.new(definitions) returns catalog and digest(catalog, dna, names) returns found {
    every at in 0..names.size {
      every definition in definitions {
        if definition.name == names[at] {
          every cut: Cut {
            found.enzymes[at].cuts.has(cut) == calls_for(definition, dna, cut)
          }
        }
      }
    }
  }

  if Catalog.new(definitions) returns catalog {
    prove every at in 0..definitions.size {
      every cut: Cut {
        catalog.enzymes[at].makes(dna, cut) == calls_for(definitions[at], dna, cut)
      }
    } by {
      cuts_as_defined(definitions[at], catalog.enzymes[at], dna, cut)
    }
  }
}

// Wherever a ring's sequence starts, it has the same lengths, each the same number of times.
pub proof fn rotation_changes_no_lengths(
  catalog: Catalog,
  ring: Dna,
  rotated: Dna,
  shift: Int,
  names: [Text],
) {
  require is_rotation(ring, rotated, shift)
  claim if digest(catalog, ring, names) returns before
      and digest(catalog, rotated, names) returns after {
    is_permutation(lengths(before.fragments), lengths(after.fragments))
  }

  if digest(catalog, ring, names) returns before and digest(catalog, rotated, names) returns after {
    digests_agree(catalog.select(names), ring, rotated, shift, before, after)
  }
}

// Rotating any ring, or writing either design from its other strand, changes neither the chosen
// pair, its gap, its warning, nor whether any pair will do.
pub proof fn rewriting_changes_no_choice(
  catalog: Catalog,
  designs: (Dna, Dna),
  rewritten: (Dna, Dna),
  resolution: Resolution,
  shortest: VisibleLength,
) {
  require is_same_molecule(designs.0, rewritten.0), is_same_molecule(designs.1, rewritten.1)
  claim if best_pair(catalog, designs.0, designs.1, resolution, shortest) returns before
      and best_pair(catalog, rewritten.0, rewritten.1, resolution, shortest) returns after {
    is_same_choice(before, after)
  }

  prove every a in catalog.enzymes {
    every b in catalog.enzymes {
      looks_alike([a, b], designs.0, rewritten.0) and looks_alike([a, b], designs.1, rewritten.1)
    }
  } by {
    molecules_look_alike([a, b], designs.0, rewritten.0)

    // The second design is rewritten on its own.
    molecules_look_alike([a, b], designs.1, rewritten.1)
  }

  if best_pair(catalog, designs.0, designs.1, resolution, shortest) returns before
      and best_pair(catalog, rewritten.0, rewritten.1, resolution, shortest) returns after {
    one = Question {
      enzymes: catalog.enzymes,
      first: designs.0,
      second: designs.1,
      resolution,
      shortest,
    }

    other = Question { ..one, first: rewritten.0, second: rewritten.1 }
    answers_agree(one, other, before, after)
  }
}

// No pair tells a design from itself, wherever its file starts and whichever strand it spells.
pub proof fn no_design_is_told_from_itself(
  catalog: Catalog,
  design: Dna,
  other: Dna,
  resolution: Resolution,
  shortest: VisibleLength,
) {
  require is_same_molecule(design, other)
  claim if best_pair(catalog, design, other, resolution, shortest) returns found { found is none }

  prove every a in catalog.enzymes {
    every b in catalog.enzymes { not tells_apart([a, b], design, other, resolution, shortest) }
  } by {
    molecules_look_alike([a, b], design, other)
  }
}

// No digest is suggested twice, nobody is sent to look for a band that the gel can't show, and
// nobody finds a good clone's lane empty without a warning.
pub proof fn suggestions_can_be_read(
  catalog: Catalog,
  intended: Dna,
  mistakes: [Dna],
  gel: Gel,
  count: SuggestionCount,
  band_limit: BandLimit?,
) {
  claim if screen(catalog, intended, mistakes, gel, count, band_limit) returns found {
    has_no_repeats(found)
      and every suggestion in found { is_readable(suggestion, intended, mistakes, gel) }
  }

  if screen(catalog, intended, mistakes, gel, count, band_limit) returns found {
    answer_is_readable(
      Screen { enzymes: catalog.enzymes, intended, mistakes, gel, band_limit },
      found,
      count,
    )
  }
}

// No suggestion gives any design more bands than the limit, counting from the fragments it lists.
pub proof fn no_suggestion_is_crowded(
  catalog: Catalog,
  intended: Dna,
  mistakes: [Dna],
  gel: Gel,
  count: SuggestionCount,
  limit: BandLimit,
) {
  claim if screen(catalog, intended, mistakes, gel, count, limit) returns found {
    every suggestion in found { keeps_band_limit(suggestion, gel, limit) }
  }

  if screen(catalog, intended, mistakes, gel, count, limit) returns found {
    question = Screen { enzymes: catalog.enzymes, intended, mistakes, gel, band_limit: limit }
    answer_keeps_band_limit(question, found, count, limit)
  }
}

// A limit only takes the crowded digests out of the ranking, and changes nothing in those that
// remain. A list that falls short of `enough` is the whole ranking.
pub proof fn a_band_limit_only_takes_digests_out(
  catalog: Catalog,
  intended: Dna,
  mistakes: [Dna],
  gel: Gel,
  enough: SuggestionCount,
  count: SuggestionCount,
  limit: BandLimit,
) {
  spec question = Screen { enzymes: catalog.enzymes, intended, mistakes, gel, band_limit: limit }

  claim if screen(catalog, intended, mistakes, gel, enough, none) returns all
      and all.size < enough
      and screen(catalog, intended, mistakes, gel, count, limit) returns found {
    is_thinned(question, all, found, count)
  }

  if screen(catalog, intended, mistakes, gel, enough, none) returns all
      and all.size < enough
      and screen(catalog, intended, mistakes, gel, count, limit) returns found {
    limit_thins(question, all, enough, found, count)
  }
}

// Reordering the mistakes, rotating any ring, or writing any design from its other strand changes
// neither the digests that a screen suggests, their order, their warnings, nor any margin.
pub proof fn rewriting_changes_no_suggestion(
  catalog: Catalog,
  intended: (Dna, Dna),
  mistakes: [Dna],
  reordered: [Dna],
  rewritten: [Dna],
  gel: Gel,
  count: SuggestionCount,
  band_limit: BandLimit?,
) {
  require is_same_molecule(intended.0, intended.1), is_permutation(mistakes, reordered)
  require rewritten.size == reordered.size
  require every at in 0..reordered.size { is_same_molecule(reordered[at], rewritten[at]) }
  claim if screen(catalog, intended.0, mistakes, gel, count, band_limit) returns before
      and screen(catalog, intended.1, rewritten, gel, count, band_limit) returns after {
    before.size == after.size and every at in 0..before.size {
      is_same_suggestion(before[at], after[at], mistakes, rewritten)
    }
  }

  if screen(catalog, intended.0, mistakes, gel, count, band_limit) returns before
      and screen(catalog, intended.1, rewritten, gel, count, band_limit) returns after {
    one = Screen { enzymes: catalog.enzymes, intended: intended.0, mistakes, gel, band_limit }
    other = Screen { ..one, intended: intended.1, mistakes: rewritten }
    screens_agree(one, other, reordered, before, after, count)
  }
}

// No screen tells a design from itself, wherever its file starts and whichever strand it spells.
pub proof fn no_screen_tells_a_design_from_itself(
  catalog: Catalog,
  intended: Dna,
  mistakes: [Dna],
  at: Int,
  gel: Gel,
  count: SuggestionCount,
  band_limit: BandLimit?,
) {
  require 0 <= at < mistakes.size, is_same_molecule(intended, mistakes[at])
  claim if screen(catalog, intended, mistakes, gel, count, band_limit) returns found {
    every suggestion in found { suggestion.verdicts[at].margin == 0 }
  }

  prove every a in catalog.enzymes {
    every b in catalog.enzymes { margin_of([a, b], intended, mistakes[at], gel) == 0 }
  } by {
    same_molecule_is_missed([a, b], intended, mistakes[at], gel)
  }
}
