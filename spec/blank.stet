// What it means for a design to leave a blank lane, stated from the enzymes' cuts alone, and the
// proof that a measured lane agrees. It must not call the code that it checks.

import /src/dna { Dna, Strand }
import /src/enzyme { Enzyme }
import /src/gel { Gel }
import /src/lane { Lane }
import ./pieces { fragments_are_pieces, has_length }

// Says whether either strand of a design has no piece that the gel can show.
pub spec fn leaves_blank_lane(enzymes: [Enzyme], dna: Dna, gel: Gel) -> Bool {
  opaque
  not has_visible_piece(enzymes, dna, :top, gel)
    or not has_visible_piece(enzymes, dna, :bottom, gel)
}

pub spec fn has_visible_piece(enzymes: [Enzyme], dna: Dna, strand: Strand, gel: Gel) -> Bool {
  any length: Size {
    has_length(enzymes, dna, strand, length) and gel.shortest <= length <= gel.longest
  }
}

pub proof fn lane_is_blank(lane: Lane, enzymes: [Enzyme], dna: Dna, gel: Gel) {
  require lane.shows(enzymes, dna)
  claim gel.is_blank(lane) == leaves_blank_lane(enzymes, dna, gel)

  fragments_are_pieces(lane.fragments, enzymes, dna, :top)
  fragments_are_pieces(lane.bottom_fragments, enzymes, dna, :bottom)
}
