import json
import random
import ./model { Game }
import ./room { Spot }
import ./scripts { modeled, move_named }
import ./whole_visits { compare, some_move }

fn failed_jam() -> Sitting {
  var sitting = Sitting(:jam)
  for name in ["closer", "gift danger", "me not"] { expect sitting.play(move_named(name)) }
  expect not sitting.can_rehearse(2)
  sitting.leave()
  sitting
}

test "a visit that was left can be rehearsed from any turn, and nothing real can be taken back" {
  sitting = failed_jam()
  expect [-1, 0, 1, 2, 3, 4].filter(turn => sitting.can_rehearse(turn)) == [0, 1, 2, 3]
  expect not sitting.can_take_back()
}

test "a rehearsal that's taken back to the opening is still one after it's saved" {
  var sitting = failed_jam()
  sitting.rehearse(1)
  sitting.take_back()
  expect not sitting.can_take_back()
  expect reopened(sitting).rehearsal == Visit(:jam)
}

test "a save from before there were rehearsals opens without one" {
  saved = `{"errand":"jam","moves":["wait"],"has_left":true}`
  sitting = Sitting.resume(json.decode<Bookmark>(saved))
  expect sitting.real.turns.size == 1 and sitting.real.has_left and sitting.rehearsal is none
}

test "a save can't have a rehearsal of a visit that's still under way" {
  expect Sitting.resume(Bookmark { moves: [:wait], rehearsal: some([:wait]) }).rehearsal is none
}

fn reopened(sitting: Sitting) -> Sitting {
  Sitting.resume(json.decode<Bookmark>(json.encode(sitting.bookmark())) catch _ { panic("unread") })
}

// In every errand, "me gift" leaves some "not" in the room.
fn opened(errand: Errand, is_next_day: Bool) -> (Sitting, Game) {
  var sitting = Sitting(errand)
  if not is_next_day { return (sitting, Game(errand)) }
  expect sitting.play(move_named("me gift"))
  sitting.leave()
  (sitting.next_day(), modeled(errand, "me gift, tomorrow"))
}

test "only a real visit's ending leads to a next day, whatever was rehearsed meanwhile" {
  var sitting = failed_jam()
  tomorrow = sitting.next_day()
  sitting.rehearse(3)
  while sitting.play(move_named("you gift not")) {}
  expect sitting.current().can_call_again() and not sitting.can_call_again()
  sitting.stop_rehearsing()
  expect sitting.next_day() == tomorrow
}

test "a save from before there were next days opens in the errand's usual air" {
  saved = `{"errand":"yesterday","moves":[],"has_left":false,"rehearsal":null,"crib":[]}`
  expect Sitting.resume(json.decode<Bookmark>(saved)) == Sitting(:yesterday)
}

// The model has no way to undo, so the test keeps the game as it was after each turn.
test "a rehearsal goes as the same moves do in the plain model, whatever is taken back" (
  errand: Errand,
  seed: u32,
  is_next_day: Bool,
) {
  (opening, first_game) = opened(errand, is_next_day)
  var sitting = opening, games: List<Game> = [first_game], dice = random.new(seed)
  var real: Visit? = none
  for _ in 0..60 {
    var game = copy games[games.size - 1]
    if real is none and game.ending() is not none { real = sitting.real }
    if game.ending() is not none and (sitting.rehearsal is none or dice.below(2) == 0) {
      turn = dice.below(games.size)
      expect sitting.can_rehearse(turn) == (games[turn].ending() is none)
      if games[turn].ending() is not none { continue }
      sitting.rehearse(turn)
      games.truncate(turn + 1)
    } else if sitting.can_take_back() and dice.below(4) == 0 {
      sitting.take_back()
      _ = games.pop()
    } else {
      move = some_move(game, edit dice)
      is_allowed = game.play(move)
      expect sitting.play(move) == is_allowed
      if is_allowed { games.push(game) }
    }

    compare(sitting.current(), games[games.size - 1])
    expect real is none or sitting.real == real
  }

  expect reopened(sitting) == sitting
}

// The rehearsal's first move is a click far along the rug, of which a stride is walked.
fn cribbed() -> Sitting {
  var sitting = failed_jam()
  sitting.rehearse(2)
  for name in ["left window", "me not", "you me", "me gift"] {
    expect not sitting.can_try_for_real() and sitting.play(move_named(name))
  }

  sitting.for_real()
}

test "a crib has all the rehearsal's moves, and following it ends in the same agreement" {
  var sitting = cribbed()
  expect sitting.real == Visit(:jam) and sitting.crib.size == 6
  while sitting.crib.first() is some(move) {
    expect sitting.play(copy move)
    sitting = reopened(sitting)
  }

  expect sitting.real.ending() == :agreed and not sitting.can_try_for_real()
}

// In the usual air, these moves reach no agreement.
test "a next day's crib is followed in that day's air, and so goes just as it was rehearsed" {
  var sitting = opened(:lost_bottle, true).0
  expect sitting.play(:wait)
  sitting.leave()
  sitting.rehearse(0)
  for name in ["me gift", "danger", "danger", "left window"] {
    expect sitting.play(move_named(name))
  }

  rehearsed = copy sitting.current()
  expect replay(:lost_bottle, rehearsed.moves()).ending() is none
  sitting = reopened(sitting).for_real()
  while sitting.crib.first() is some(move) { expect sitting.play(copy move) }
  expect sitting.real == rehearsed and rehearsed.ending() == :agreed
}

fn crib_left_after(move: Move) -> Int {
  var sitting = cribbed()
  _ = sitting.play(move)
  sitting.crib.size
}

test "a crib outlasts a walk to the same spot and a refused move, but no other move or a goodbye" {
  expect crib_left_after(:walk(Spot { x: 560, y: 230 })) == 5
  expect crib_left_after(:walk(Spot { x: 559, y: 230 })) == 0
  expect crib_left_after(:wait) == 0
  expect crib_left_after(move_named("you me gift danger")) == 6
  var sitting = cribbed()
  sitting.leave()
  expect sitting.crib.is_empty()
}
