import ./language { Phrase }
import ./scents { Mix }
import ./scripts { move_named, played }

fn heard(visit: Visit) -> List<Phrase> { visit.turns.map(turn => turn.heard()) }

test "an old apology attaches itself to a new offer" {
  visit = played(:mushrooms, "me danger not, wait, you gift")
  expect heard(visit) == [:threat, :apology, :no_offer]
  expect visit.turns.map(turn => turn.is_garbled()) == [true, false, true]
  expect visit.turns.map(turn => turn.trust_change()) == [-2, 2, -2]
}

test "from close by, an apology arrives whole" {
  expect heard(played(:mushrooms, "closer, me danger not")) == [:silence, :apology]
}

test "a window clears the air for the offer" {
  visit = played(:mushrooms, "me danger not, wait, left window, wait, you gift")
  expect heard(visit) == [:threat, :apology, :no, :silence, :offer]
}

test "the host smells its own refusal, though the guest has no such bottle" {
  visit = played(:lost_bottle, "me gift, wait")
  expect visit.turns[0].reaction.answer == :no
  expect heard(visit) == [:request, :modesty]
}

test "yesterday's apology is there before anyone speaks" {
  expect heard(played(:yesterday, "you gift")) == [:no_offer]
}

test "a visit has four ways to end, and takes no more moves after any of them" {
  var agreed = played(:sugar, "you me, you gift, wait, me")
  var thrown_out = played(:sugar, "you me danger")
  var late = replay(:sugar, List.filled(99, Move.wait))
  var early = played(:sugar, "wait")
  expect early.ending() is none
  early.leave()

  expect agreed.ending() == :agreed and not agreed.play(:wait)
  expect thrown_out.ending() == :thrown_out and not thrown_out.play(:wait)
  expect late.ending() == :out_of_time and late.turns.size == 14 and not late.play(:wait)
  expect early.ending() == :walked_out and not early.play(:wait)
}

test "an agreement on the last turn counts" {
  visit = played(:sugar, "wait, ".repeat(10) + "you me, you gift, wait, me")
  expect visit.turns.size == 14 and visit.ending() == :agreed
}

test "a remark takes from one to three of the bottles that the guest has" {
  expect Visit(:sugar).allows(move_named("you me not"))
  expect not Visit(:sugar).allows(move_named("you me gift not"))
  expect not Visit(:sugar).allows(:say(Mix {}))
  expect not Visit(:lost_bottle).allows(move_named("not"))
}

test "a walk that goes nowhere doesn't use up a turn" {
  expect not played(:sugar, "closer, closer").allows(move_named("closer"))
}

// This reads the clouds one at a time, and shares no code with `smell`.
fn plainly_smelled(turn: Turn, scent: Scent) -> Bool {
  nose_x = 850 - 12 * turn.before.mind.trust
  var total = 0
  for cloud in turn.air.filter(cloud => cloud.scent == scent) {
    share = 1.0
      - (F64(cloud.center.x - nose_x).powi(2) + F64(cloud.center.y - 210).powi(2))
        / F64(cloud.radius).powi(2)
    if share > 0.0 {
      total += (F64(cloud.strength) * share + 0.0000001).floor().to_int_clamped()
    }
  }

  total >= 20
}

test "the host's transcript agrees with a plain reading of the air" (
  errand: Errand,
  moves: List<Move>,
) {
  for turn in replay(errand, moves).turns {
    for scent in Scent.all {
      expect turn.smelled.has(scent) == plainly_smelled(turn, scent)
    }

    expect turn.after.guest.is_on_rug()
  }
}

test "a guest who does nothing at first is misheard only in yesterday's air" {
  for errand in Errand.all {
    expect heard(played(errand, "wait")) == [if errand == :yesterday { :no } else { :silence }]
  }
}

test "a visit up to any turn is the one that those moves make" (errand: Errand, moves: List<Move>) {
  var visit = replay(errand, moves)
  visit.leave()
  made = visit.moves()
  for count in 0..=made.size { expect visit.up_to(count) == replay(errand, made[..count]) }
}
