// Small generated inputs. The patterns are short, so that short sequences have many sites.

import /src/catalog { Definition }
import /src/dna { Base, Topology }
import ./model { Design }

type Letter = a | c | g | t | r | y | s | w | k | m | b | d | h | v | n
type Offset = i32 where -4 <= it <= 7

pub data SampleEnzyme {
  first: Letter,
  second: Letter?,
  third: Letter?,
  top: Offset,
  bottom: Offset,
}

pub data SampleDna { first: Base, rest: List<Base>, topology: Topology }

fn SampleEnzyme.pattern(self) -> Text {
  @first.name + (@second?.name else "") + (@third?.name else "")
}

pub fn SampleDna.design(self) -> Design {
  Design { letters: @first.name + @rest.map(base => base.name).join(""), topology: @topology }
}

pub fn definitions_of(enzymes: [SampleEnzyme]) -> List<Definition> {
  List.filled_by(enzymes.size, at => Definition {
    name: "E{at}",
    pattern: enzymes[at].pattern(),
    top_offset: enzymes[at].top,
    bottom_offset: enzymes[at].bottom,
  })
}
