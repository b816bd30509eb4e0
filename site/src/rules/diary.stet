// What's kept between sittings: the seals and phrases collected, and the visit in progress.
import json { Json }
import ./air { Remnant }
import ./errands { Errand }
import ./language { Phrase, meaning }
import ./scents { Mix }
import ./seals { Seal, has_earned, seals_for }
import ./turn { Move }
import ./visit { Visit, replay }

pub data Award { errand: Errand, seal: Seal }
pub Award is Json

// `smelled` has each set of scents that the host has ever smelled.
pub data Diary { awards: List<Award> = [], smelled: List<Mix> = [] }
pub Diary is Json

// It does no harm to record the same visit again as it goes on.
pub fn Diary.record(edit self, visit: Visit) {
  // A bad visit never costs a seal.
  claim every award in old @awards { @awards.has(award) }

  // The phrasebook never forgets.
  claim every phrase: Phrase {
    if (old self).has_smelled(phrase) { @has_smelled(phrase) }
  }

  // The diary gains just the seals that this visit earned, and the phrases that were smelled on it.
  claim every errand: Errand {
    every seal: Seal {
      @seals(errand).has(seal)
        == ((old self).seals(errand).has(seal)
          or (errand == visit.errand and has_earned(visit, seal)))
    }
  }

  claim every mix: Mix {
    @smelled.has(mix)
      == ((old @smelled).has(mix)
        or (mix != Mix {} and visit.turns.any(turn => turn.smelled == mix)))
  }

  awards = seals_for(visit).map(seal => Award { errand: visit.errand, seal })
  @awards += awards.filter(award => not @awards.has(award))
  for turn in visit.turns {
    if not turn.smelled.is_empty() and not @smelled.has(turn.smelled) {
      @smelled.push(turn.smelled)
    }
  }
}

pub fn Diary.seals(self, errand: Errand) -> List<Seal> {
  claim every seal: Seal { result.has(seal) == @awards.has(Award { errand, seal }) }

  Seal.all.filter(seal => @awards.has(Award { errand, seal }))
}

pub fn Diary.has_smelled(self, phrase: Phrase) -> Bool {
  claim result == @smelled.any(mix => meaning(mix) == phrase)

  @smelled.has(phrase.mix())
}

// Only the moves and any air that was carried over are saved, so a transcript can't come from
// anywhere but the rules. Only a tab's own bookmark has a rehearsal or a crib.
pub data Bookmark {
  errand: Errand = :sugar,
  carried: List<Remnant> = [],
  moves: List<Move> = [],
  has_left: Bool = false,
  rehearsal: List<Move>? = none,
  crib: List<Move> = [],
}

pub Bookmark is Json

pub fn Bookmark.of(visit: Visit) -> Bookmark {
  Bookmark {
    errand: visit.errand,
    carried: visit.carried,
    moves: visit.moves(),
    has_left: visit.has_left,
  }
}

pub fn Bookmark.resume(self) -> Visit {
  var visit = replay(@errand, @moves, carried: @carried)
  if @has_left { visit.leave() }
  visit
}

// Any visit, on a first day or a next, comes back from its bookmark just as it was.
pub proof fn comes_back_the_same(visit: Visit) { claim Bookmark.of(visit).resume() == visit }
