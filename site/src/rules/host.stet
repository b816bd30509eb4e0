// Osmund, the host. All that it learns of a turn is one phrase. It can't tell what the guest meant,
// or whose scents it smelled, so it takes everything as the guest's own words.
import ./language { Phrase }
import ./room { Spot }

pub const full_trust = 10

pub type Trust = Int where 0 <= it <= full_trust

// Something that the guest has come to say, with the host's answer once it has been understood.
pub data Point { task: Text, phrase: Phrase, answer: Phrase } where answer != :silence

// The points have to be made in order, and the host only agrees to the last if it has enough trust.
pub data Agenda { points: List<Point>, trust_needed: Trust }

pub data Mind { trust: Trust, points_made: Size = 0, kindnesses: List<Phrase> = [] }

// The host comes closer as it warms to its guest.
pub fn Mind.spot(self) -> Spot { Spot { x: 850 - 12 * @trust, y: 210 } }

pub type Feeling = idle | convinced | unconvinced | pleased | unmoved | offended

pub data Reaction { feeling: Feeling, answer: Phrase, mind: Mind }

pub fn react(mind: Mind, agenda: Agenda, heard: Phrase) -> Reaction {
  spec next_point = agenda.points.get(mind.points_made)
  spec is_last = mind.points_made + 1 == agenda.points.size
  claim (result.feeling == :convinced)
    == (next_point?.phrase == heard and not (is_last and mind.trust < agenda.trust_needed))
  claim result.mind.points_made
    == mind.points_made + (if result.feeling == :convinced { 1 } else { 0 })

  // Whatever reaches the host gets an answer.
  claim if heard != :silence { result.answer != :silence }

  // Only an unkind phrase costs trust, and flattery can't be repeated for more.
  claim if result.mind.trust < mind.trust { heard.warmth < 0 and result.feeling == :offended }
  claim if mind.kindnesses.has(heard) { result.mind.trust <= mind.trust }
  claim if result.mind.trust > mind.trust { result.mind.kindnesses.has(heard) }
  claim every phrase in mind.kindnesses { result.mind.kindnesses.has(phrase) }
  claim every phrase in result.mind.kindnesses { phrase == heard or mind.kindnesses.has(phrase) }

  // A phrase is worth its warmth, unless it's a stale kindness, bad news in its turn or a refused
  // point.
  spec is_due = next_point?.phrase == heard
  spec counts = if heard.warmth < 0 {
    not is_due
  } else {
    not mind.kindnesses.has(heard) and (not is_due or result.feeling == :convinced)
  }

  claim result.mind.trust == (mind.trust + (if counts { heard.warmth } else { 0 })).clamp(0, 10)

  // A kindness is only used up when it counts, and a refusal costs the guest nothing.
  claim result.mind.kindnesses.has(heard)
    == (mind.kindnesses.has(heard) or (heard.warmth > 0 and counts))
  claim if is_due and result.feeling != :convinced { result.mind == mind }

  // It gives the answer that the phrasebook promises, unless the phrase is the next point.
  claim if not is_due { result.answer == usual_answer(heard) }
  claim if is_due {
    result.answer == if result.feeling == :convinced { next_point?.answer } else { some(Phrase.no) }
  }

  if agenda.points.get(mind.points_made) is some(point) and point.phrase == heard {
    return consider(mind, agenda, point)
  }

  answer = usual_answer(heard)
  if heard == :silence { return Reaction { feeling: :idle, answer, mind } }
  if heard.warmth < 0 {
    hurt = Mind { ..mind, trust: max(mind.trust + heard.warmth, 0) }
    return Reaction { feeling: :offended, answer, mind: hurt }
  }

  feeling: Feeling = if mind.is_new_kindness(heard) { :pleased } else { :unmoved }
  Reaction { feeling, answer, mind: mind.warmed_by(heard) }
}

// A point that comes in its turn gives no offense, even if it's bad news or a request.
fn consider(mind: Mind, agenda: Agenda, point: Point) -> Reaction {
  if mind.is_too_wary(agenda) { return Reaction { feeling: :unconvinced, answer: :no, mind } }

  persuaded = Mind { ..mind.warmed_by(point.phrase), points_made: mind.points_made + 1 }
  Reaction { feeling: :convinced, answer: point.answer, mind: persuaded }
}

// Whether only the last point is left, and the host would refuse it.
pub fn Mind.is_too_wary(self, agenda: Agenda) -> Bool {
  @points_made + 1 == agenda.points.size and @trust < agenda.trust_needed
}

fn Mind.is_new_kindness(self, phrase: Phrase) -> Bool {
  phrase.warmth > 0 and not @kindnesses.has(phrase)
}

fn Mind.warmed_by(self, phrase: Phrase) -> Mind {
  if not @is_new_kindness(phrase) { return self }
  Mind {
    ..self,
    trust: min(@trust + phrase.warmth, full_trust),
    kindnesses: @kindnesses + [phrase],
  }
}

pub table usual_answer(heard: Phrase) -> Phrase {
  :silence          => :silence
  :you_there        => :its_me
  :its_me           => :you_there
  :friends          => :friends
  :present          => :you_there
  :offer            => :friends
  :request          => :no
  :trade            => :present

  :alarm            => :alarm
  :menace           => :apology
  :threat           => :go_away
  :enemies          => :alarm
  :warning          => :no_presents
  :poison_offer     => :menace
  :poison_request   => :no
  :poison_trade     => :no

  :no               => :you_there
  :go_away          => :its_me
  :excuse           => :you_there
  :not_friends      => :menace
  :no_presents      => :its_me
  :no_offer         => :menace
  :modesty          => :offer
  :no_trade         => :you_there

  :all_clear        => :friends
  :pardon           => :friends
  :apology          => :pardon
  :peace            => :trade
  :wholesome        => :request
  :suspicious_offer => :warning
  :plea             => :apology
  :truce            => :friends
}

// The host never threatens its guest, and only mentions danger after a kindness to deny it.
claim every heard: Phrase {
  usual_answer(heard) is not (:threat | :enemies | :poison_offer | :poison_trade)
}

claim every heard: Phrase {
  if heard.warmth > 0 {
    not usual_answer(heard).mix().danger or usual_answer(heard).mix().denial
  }
}
