// The three seals that an errand can earn.
import json { Json }
import ./host { full_trust }
import ./visit { Visit }

pub type Seal = agreed | brisk | cherished
pub Seal is Json

pub fn has_earned(visit: Visit, seal: Seal) -> Bool {
  claim if visit.ending() != :agreed { not result }
  claim if visit.ending() == :agreed {
    if seal == :agreed {
      result
    } else if seal == :brisk {
      result == (visit.turns.size <= visit.errand.par)
    } else {
      result == (visit.now().mind.trust == 10)
    }
  }

  visit.ending() == :agreed and match seal {
    :agreed => true
    :brisk => visit.turns.size <= visit.errand.par
    :cherished => visit.now().mind.trust == full_trust
  }
}

pub fn seals_for(visit: Visit) -> List<Seal> {
  claim every seal: Seal { result.has(seal) == has_earned(visit, seal) }

  Seal.all.filter(seal => has_earned(visit, seal))
}
