import ./turn { Move }
import ./visit { replay }
import ./language { Phrase }
import ./scripts { played }

// A way to earn all three of an errand's seals in one visit.
table perfect_visit(errand: Errand) -> Str {
  :sugar       => "you me not, you me danger, right window, you, me gift"
  :mushrooms   => "you me not, danger, left window, you gift, you me"
  :yesterday   => "left window, you me danger, you gift not, gift danger, wait, you me gift"
  :jam         => "you me not, you danger, left window, gift danger not, me, me gift"
  :lost_bottle => "you me, danger, you me, right window, me, danger"
  :treaty      => "you me not, you gift danger, left window, you me gift, you gift not, you me danger"
  :social_call => "wait"
}

test "every errand can be done within its par, and with full trust" {
  for errand in Errand.all.filter(errand => errand != :social_call) {
    visit = played(errand, perfect_visit(errand))
    expect visit.ending() == :agreed
    expect visit.turns.size <= errand.par and visit.now().mind.trust == 10
  }
}

test "the first errand can be done just by waiting for the air to clear" {
  visit = played(:sugar, "you me, wait, wait, you gift, wait, wait, wait, me gift")
  expect visit.ending() == :agreed and not visit.turns.any(turn => turn.is_garbled())
}

test "no errand is done by saying its points one after another" (errand: Errand) {
  moves = errand.agenda().points.map(point => Move.say(point.phrase.mix()))
  expect replay(errand, moves).ending() != :agreed
}

test "the social call comes last" {
  expect Errand.sugar.next() == :mushrooms
  expect Errand.treaty.next() == :social_call and Errand.social_call.next() is none
}

test "on a social call, two remarks from close by are enough for any of the 31 phrases" {
  remarks = Phrase.all.map(phrase => Move.say(phrase.mix()))
  var smelled = Set<Phrase>()
  for first in remarks {
    for second in remarks {
      for turn in replay(:social_call, [scripts.move_named("closer"), first, second]).turns {
        smelled.add(turn.heard())
      }
    }
  }

  expect Phrase.all.all(phrase => smelled.has(phrase))
}
