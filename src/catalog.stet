// Compiles the enzymes that a lab has, and looks them up by name.

import ./enzyme { Enzyme }
import ./pattern { BadPattern, Pattern, is_pattern }

// An enzyme as a catalog lists it. Both offsets count base pairs from the pattern's first letter,
// in the pattern's own direction, and may be negative or past its end. So an enzyme that cuts
// G^AATTC on both strands has the offsets 1 and 5.
pub data Definition {
  name: Text,
  // The recognition pattern from its 5' end, in IUPAC codes of either case.
  pattern: Text,
  // Where the strand that has the pattern is cut.
  top_offset: i32,
  // Where the other strand is cut.
  bottom_offset: i32,
}

pub spec fn Definition.compiles_to(self, enzyme: Enzyme) -> Bool {
  enzyme.name == @name
    and enzyme.pattern.means(@pattern)
    and enzyme.top_offset == @top_offset
    and enzyme.bottom_offset == @bottom_offset
}

// Why a catalog was refused. `unnamed` has the definition's index, from 0.
pub type BadCatalog =
  | unnamed(Size)
  | repeated_name(Text)
  | bad_pattern(name: Text, problem: BadPattern)

BadCatalog is Shown {
  fn text(self) -> Text {
    match self {
      :unnamed(index) => "the enzyme at index {index} has no name"
      :repeated_name(name) => "two enzymes are named {name}"
      :bad_pattern(name, problem) => "{name} has a bad pattern: {problem}"
    }
  }
}

// The catalog has no enzyme with this name.
pub data UnknownEnzyme { name: Text }

UnknownEnzyme is Shown {
  fn text(self) -> Text { "the catalog has no enzyme named {@name}" }
}

// A compiled list of enzymes, which can be used on any number of sequences.
pub type Catalog { pub readonly enzymes: List<Enzyme> }
  claim has_distinct_names(@enzymes)

pub spec fn has_distinct_names(enzymes: [Enzyme]) -> Bool {
  every j in 0..enzymes.size {
    every i in 0..j { enzymes[i].name != enzymes[j].name }
  }
}

// Compiles every definition, or reports the first one that's wrong.
export fn Catalog.new(definitions: [Definition]) -> Catalog fails BadCatalog {
  claim succeeds == every j in 0..definitions.size {
    not definitions[j].name.is_blank()
      and is_pattern(definitions[j].pattern)
      and every i in 0..j { definitions[i].name != definitions[j].name }
  }

  claim if succeeds {
    result.enzymes.size == definitions.size
      and every at in 0..definitions.size { definitions[at].compiles_to(result.enzymes[at]) }
  }

  var enzymes = List<Enzyme>()
  for index, definition in definitions {
    Definition { name, pattern, top_offset, bottom_offset } = definition
    if name.is_blank() { fail :unnamed(index) }
    if enzymes.any(enzyme => enzyme.name == name) { fail :repeated_name(name) }

    compiled = Pattern.new(pattern) catch problem { fail BadCatalog.bad_pattern(name, problem) }
    enzymes.push(Enzyme { name, pattern: compiled, top_offset, bottom_offset })
  }

  Catalog { enzymes }
}

// Returns the enzyme for each name.
pub fn Catalog.select(self, names: [Text]) -> List<Enzyme> fails UnknownEnzyme {
  claim succeeds == names.all(name => @enzymes.any(enzyme => enzyme.name == name))
  claim if succeeds {
    result.size == names.size
      and every at in 0..names.size { result[at].name == names[at] and @enzymes.has(result[at]) }
  }

  var selected = List<Enzyme>()
  for name in names {
    selected.push(@enzymes.first_where(enzyme => enzyme.name == name)
      else fail UnknownEnzyme { name })
  }

  selected
}
