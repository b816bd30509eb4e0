// Lets a test write a visit as a script, such as "you me, wait, closer, left window".
import ./errands { Errand }
import ./model { Game }
import ./room { Spot }
import ./scents { Mix, Scent }
import ./turn { Move }
import ./visit { Visit }

pub fn mix_named(name: Str) -> Mix {
  Mix.of(Scent.all.filter(scent => name.contains(scent.word())))
}

pub fn move_named(name: Str) -> Move {
  match name {
    "wait" => :wait
    "closer" => :walk(Spot { x: 1000, y: 230 })
    "back" => :walk(Spot { x: 0, y: 230 })
    "left window" => :swing(:left)
    "right window" => :swing(:right)
    else => :say(mix_named(name))
  }
}

// "tomorrow" says goodbye, and calls again.
pub fn played(errand: Errand, script: Str) -> Visit {
  var visit = Visit(errand)
  for name in script.split(',') {
    if name.trim() == "tomorrow" {
      visit.leave()
      visit = visit.next_day()
    } else if not visit.play(move_named(name.trim())) {
      panic("the move {name} was refused")
    }
  }

  visit
}

// A way to earn all three of an errand's seals in one visit.
pub table perfect_visit(errand: Errand) -> Str {
  :sugar       => "you me not, you me danger, right window, you, me gift"
  :mushrooms   => "you me not, danger, left window, you gift, you me"
  :yesterday   => "left window, you me danger, you gift not, gift danger, wait, you me gift"
  :jam         => "you me not, you danger, left window, gift danger not, me, me gift"
  :lost_bottle => "you me, danger, you me, right window, me, danger"
  :treaty      => "you me not, you gift danger, left window, you me gift, you gift not, you me danger"
  :social_call => "wait"
}

// The same script, in the plain model.
pub fn modeled(errand: Errand, script: Str) -> Game {
  var game = Game(errand)
  for name in script.split(',') {
    if name.trim() == "tomorrow" {
      game = Game { ..game, has_left: true }.next_day() else panic("there's no next day")
    } else {
      expect game.play(move_named(name.trim()))
    }
  }

  game
}
