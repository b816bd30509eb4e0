import random
import ./rules/air { level }
import ./rules/errands { Errand }
import ./rules/model { Game, spell }
import ./rules/room { Spot }
import ./rules/scripts { played }
import ./rules/turn { Move }
import ./rules/visit { replay }
import ./rules/whole_visits { some_move }

fn last_slips(errand: Errand, script: Str) -> List<Text> {
  visit = played(errand, script)
  turn = visit.turns.last() else panic("a script has a move")
  slips(visit, turn, :narrator).map(slip => "{slip.scents.spelling()} {slip.reason}")
}

test "a slip says where a stray scent came from" {
  expect last_slips(:sugar, "you me") == []
  expect last_slips(:sugar, "you me, you gift") == ["me lingered from turn 1"]
  expect last_slips(:sugar, "me gift, danger")
    == ["me + gift lingered from turn 1", "not came from its own answer on turn 1"]
  expect last_slips(:yesterday, "you gift") == ["not lingered from yesterday"]
  expect last_slips(:lost_bottle, "me gift, me gift") == ["not came from its own answer on turn 1"]
}

test "a cloud that lasted the night lingered from yesterday, whoever let it out" {
  expect last_slips(:lost_bottle, "me gift, tomorrow, me gift") == ["not lingered from yesterday"]
  expect last_slips(:jam, "closer, not, tomorrow, wait") == ["not lingered from yesterday"]
}

test "a slip says why a scent was missed" {
  expect last_slips(:mushrooms, "me danger not") == ["not hadn't got there"]
  expect last_slips(:sugar, "left window, right window, you") == ["you arrived too faint"]
  expect last_slips(:social_call, "gift, back, wait, gift") == ["gift hadn't got there"]
}

test "a remark has slips just when it's garbled" (errand: Errand, moves: List<Move>) {
  visit = replay(errand, moves)
  for turn in visit.turns {
    has_slips = not slips(visit, turn, :narrator).is_empty()
    expect has_slips
      == (if turn.move is :say(_) { turn.is_garbled() } else { turn.heard() != :silence })
  }
}

// Plays a visit at random, compares each turn's notes with the plain model's, and returns them all.
fn compared_notes(errand: Errand, seed: u32) -> List<Text> {
  var visit = Visit(errand), game = Game(errand), dice = random.new(seed), all = List<Text>()
  while game.ending() is none {
    move = some_move(game, edit dice)
    expect visit.play(move) == game.play(move)
  }

  // They're read once the visit is over, as in a transcript, so a later sniff mustn't change one.
  for i, turn in visit.turns {
    notes = slips(visit, turn, :narrator).map(slip => "{spell(slip.scents)} {slip.reason}")
    expect notes == game.lines[i].notes()
    all += notes
  }

  all
}

test "the notes give the plain model's reasons, on visits that have every kind" {
  notes = Errand.all.flat_map(
    errand => List.filled_by(100, seed => compared_notes(errand, u32(seed)).join("; "))
  )
  for reason in [
    "got there", "too faint", "yesterday", "lingered from turn", "late", "own answer",
  ] {
    expect notes.count(note => note.contains(reason)) >= 10
  }
}

// This asks what difference the remark made, and doesn't look at any cloud.
test "a missed scent hadn't got there just when waiting would have left as much at the nose" (
  errand: Errand,
  moves: List<Move>,
) {
  visit = replay(errand, moves)
  for turn in visit.turns {
    unsaid = Turn.play(turn.number, turn.before, :wait, errand.agenda())
    for slip in slips(visit, turn, :narrator) {
      for scent in slip.scents.scents().filter(scent => not turn.smelled.has(scent)) {
        added = level(turn.air, scent, turn.nose()) - level(unsaid.air, scent, turn.nose())
        expect slip.reason == if added == 0 { "hadn't got there" } else { "arrived too faint" }
      }
    }
  }
}

test "each deed has its words" {
  visit = played(:sugar, "wait, closer, back, left window, left window")
  expect visit.turns.map(turn => deed(turn)) == [
    "waited",
    "stepped closer",
    "stepped back",
    "opened the left window",
    "shut the left window",
  ]
  expect deed(replay(:sugar, [:walk(Spot { x: 390, y: 100 })]).turns[0]) == "stepped aside"
}
