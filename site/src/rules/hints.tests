import random
import ./errands { Errand }
import ./model { Game }
import ./scripts { played }
import ./whole_visits { some_move }

// The model's walks may aim off the rug, so a run is compared by what the guest is said to do.
fn deeds(game: Game, moves: [Move]) -> List<Text> {
  var later = copy game
  for move in moves { expect later.play(move) }
  later.lines[game.lines.size..].map(line => "{line.deed} {line.meant}".trim())
}

fn in_words(visit: Visit) -> Text {
  var game = Game(visit.errand)
  for move in visit.moves() { expect game.play(move) }
  hint = hint_for(visit) else return "nothing"
  moves: List<Move> = if hint.run.second is some(second) {
    [hint.run.first, second]
  } else {
    [hint.run.first]
  }

  "{hint.aim.name}: {deeds(game, moves).join(", ")}"
}

test "the hint is the plain model's, all through random visits" {
  set_time_limit(120s)
  var kinds = Set<(Text, Int)>()
  for seed in 0..21 {
    errand = Errand.all[seed % 7]
    var visit = Visit(errand), game = Game(errand), dice = random.new(seed)
    loop {
      (aim, run) = game.hint() else ("nothing", [])
      expect in_words(visit)
        == if run.is_empty() { aim } else { "{aim}: {deeds(game, run).join(", ")}" }
      kinds.add((aim, run.size))
      if game.ending() is not none { break }
      move = if not run.is_empty() and dice.below(3) == 0 {
        run[0]
      } else {
        some_move(game, edit dice)
      }

      expect visit.play(move) == game.play(move)
    }
  }

  // Each aim was reached in one move and in two, and sometimes nothing helped.
  expect kinds.size == 5
}

test "the remarks are tried with fewer bottles first, and then in the tray's order" {
  expect remarks[1..26] == model.remarks().map(mix => Move.say(mix))
}

test "a run is never longer than the candle" {
  waits = "wait, ".repeat(17)
  expect in_words(played(:treaty, "{waits}wait, wait, wait, wait, closer")).starts_with("point")
  expect in_words(played(:treaty, "{waits}wait, wait, wait, wait, wait, closer"))
    == "trust: meant you me"
}

test "nothing helps at full trust with no point to make, or once the visit has ended" {
  expect hint_for(played(:social_call, "you me, you gift")) is none
  expect hint_for(played(:sugar, "you me danger")) is none
}
