// Finds an enzyme's cuts in all of a screen's designs.

import /spec/shortlist { Screen }
import ./digestion { is_cut }
import ./dna { Dna }
import ./enzyme { Cut, Enzyme }

// One enzyme's cuts in each design, so that it reads the designs only once.
pub data Survey { enzyme: Enzyme, intended: List<Cut>, mistakes: List<List<Cut>> }

pub fn Survey.of(enzyme: Enzyme, intended: Dna, mistakes: [Dna]) -> Survey {
  claim result.enzyme == enzyme and result.covers(intended, mistakes)

  Survey {
    enzyme,
    intended: enzyme.cuts(intended),
    mistakes: mistakes.map(mistake => enzyme.cuts(mistake)),
  }
}

pub spec fn Survey.covers(self, intended: Dna, mistakes: [Dna]) -> Bool {
  are_cuts(@intended, @enzyme, intended)
    and @mistakes.size == mistakes.size
    and every at in 0..mistakes.size { are_cuts(@mistakes[at], @enzyme, mistakes[at]) }
}

spec fn are_cuts(cuts: [Cut], enzyme: Enzyme, dna: Dna) -> Bool {
  every cut: Cut { cuts.has(cut) == enzyme.makes(dna, cut) }
}

pub fn Survey.is_idle(self) -> Bool {
  @intended.is_empty() and @mistakes.all(cuts => cuts.is_empty())
}

pub proof fn idle_cuts_nothing(survey: Survey, question: Screen) {
  require survey.covers(question.intended, question.mistakes)
  claim survey.is_idle() == not question.cuts_any([survey.enzyme, survey.enzyme])

  prove survey.intended.is_empty() == not is_cut([survey.enzyme, survey.enzyme], question.intended)
  prove every at in 0..survey.mistakes.size {
    survey.mistakes[at].is_empty()
      == not is_cut([survey.enzyme, survey.enzyme], question.mistakes[at])
  }
}
