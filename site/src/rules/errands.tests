import ./turn { Move }
import ./visit { replay }
import ./language { Phrase }
import ./scripts { perfect_visit, played }

test "every errand can be done within its par, and with full trust" {
  for errand in Errand.all.filter(errand => errand != :social_call) {
    visit = played(errand, perfect_visit(errand))
    expect visit.ending() == :agreed
    expect visit.turns.size <= errand.par and visit.now().mind.trust == 10
  }
}

test "the first errand can be done just by waiting for the air to clear" {
  visit = played(:sugar, "you me, wait, wait, you gift, wait, wait, wait, me gift")
  expect visit.ending() == :agreed and not visit.turns.any(turn => turn.is_garbled())
}

test "no errand is done by saying its points one after another" (errand: Errand) {
  moves = errand.agenda().points.map(point => Move.say(point.phrase.mix()))
  expect replay(errand, moves).ending() != :agreed
}

test "the social call comes last" {
  expect Errand.sugar.next() == :mushrooms
  expect Errand.treaty.next() == :social_call and Errand.social_call.next() is none
}

test "on a social call, two remarks from close by are enough for any of the 31 phrases" {
  remarks = Phrase.all.map(phrase => Move.say(phrase.mix()))
  var smelled = Set<Phrase>()
  for first in remarks {
    for second in remarks {
      for turn in replay(:social_call, [scripts.move_named("closer"), first, second]).turns {
        smelled.add(turn.heard())
      }
    }
  }

  expect Phrase.all.all(phrase => smelled.has(phrase))
}
