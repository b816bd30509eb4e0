import ./rules/errands { Errand }
import ./rules/room { Spot }
import ./rules/scripts { played }
import ./rules/turn { Move }
import ./rules/visit { replay }

fn last_slips(errand: Errand, script: Str) -> List<Text> {
  turn = played(errand, script).turns.last() else panic("a script has a move")
  slips(turn).map(slip => "{slip.scents.spelling()} {slip.reason}")
}

test "a slip says where a stray scent came from" {
  expect last_slips(:sugar, "you me") == []
  expect last_slips(:sugar, "you me, you gift") == ["me lingered from turn 1"]
  expect last_slips(:sugar, "me gift, danger")
    == ["me + gift lingered from turn 1", "not came from its own answer on turn 1"]
  expect last_slips(:yesterday, "you gift") == ["not lingered from yesterday"]
  expect last_slips(:lost_bottle, "me gift, me gift") == ["not came from its own answer on turn 1"]
}

test "a slip says why a scent was missed" {
  expect last_slips(:mushrooms, "me danger not") == ["not hadn't got there"]
  expect last_slips(:sugar, "left window, right window, you") == ["you arrived too faint"]
}

test "a remark has slips just when it's garbled" (errand: Errand, moves: List<Move>) {
  for turn in replay(errand, moves).turns {
    has_slips = not slips(turn).is_empty()
    expect has_slips
      == (if turn.move is :say(_) { turn.is_garbled() } else { turn.heard() != :silence })
  }
}

test "each deed has its words" {
  visit = played(:sugar, "wait, closer, back, left window, left window")
  expect visit.turns.map(turn => deed(turn)) == [
    "waited",
    "stepped closer",
    "stepped back",
    "opened the left window",
    "shut the left window",
  ]
  expect deed(replay(:sugar, [:walk(Spot { x: 390, y: 100 })]).turns[0]) == "stepped aside"
}
