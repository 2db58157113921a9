// What it means for a design to have too many bands, stated from the enzymes' cuts alone, and the
// proof that the counted bands agree. It must not call the code that it checks.

import /src/digestion { are_fragments }
import /src/dna { Dna, Strand }
import /src/enzyme { Enzyme }
import /src/fragments { Fragment }
import /src/gel { Gel, lists_bands }
import /src/lane { Lane }
import ./pieces { fragments_are_pieces, has_length }

// Says whether either strand of a design has more bands than the limit.
pub spec fn crowds(enzymes: [Enzyme], dna: Dna, gel: Gel, limit: Int) -> Bool {
  opaque
  crowds_strand(enzymes, dna, :top, gel, limit) or crowds_strand(enzymes, dna, :bottom, gel, limit)
}

pub spec data Bands { lengths: List<Size> }

pub spec fn crowds_strand(
  enzymes: [Enzyme],
  dna: Dna,
  strand: Strand,
  gel: Gel,
  limit: Int,
) -> Bool {
  opaque
  any bands: Bands {
    bands.lengths.size > limit and are_bands(bands.lengths, enzymes, dna, strand, gel)
  }
}

// Says whether these lengths all differ, and each is that of a visible piece of the strand.
pub spec fn are_bands(
  lengths: [Size],
  enzymes: [Enzyme],
  dna: Dna,
  strand: Strand,
  gel: Gel,
) -> Bool {
  lengths.all_distinct(length => length) and every length in lengths {
    gel.shortest <= length <= gel.longest and has_length(enzymes, dna, strand, length)
  }
}

pub proof fn lane_is_crowded(lane: Lane, enzymes: [Enzyme], dna: Dna, gel: Gel, limit: Int) {
  require lane.shows(enzymes, dna)
  claim (gel.band_count(lane) > limit) == crowds(enzymes, dna, gel, limit)

  strand_is_crowded(gel.bands(lane.fragments), lane.fragments, enzymes, dna, :top, gel, limit)
  strand_is_crowded(
    gel.bands(lane.bottom_fragments),
    lane.bottom_fragments,
    enzymes,
    dna,
    :bottom,
    gel,
    limit,
  )
}

pub proof fn strand_is_crowded(
  listed: [Size],
  pieces: [Fragment],
  enzymes: [Enzyme],
  dna: Dna,
  strand: Strand,
  gel: Gel,
  limit: Int,
) {
  require lists_bands(listed, pieces, gel), are_fragments(pieces, enzymes, dna, strand)
  claim (listed.size > limit) == crowds_strand(enzymes, dna, strand, gel, limit)

  fragments_are_pieces(pieces, enzymes, dna, strand)

  // The listed lengths are bands, and no list of bands is longer.
  prove every bands: Bands {
    if are_bands(bands.lengths, enzymes, dna, strand, gel) { bands.lengths.size <= listed.size }
  } by {
    pigeonhole(bands.lengths, length => length, listed)
  }
}
