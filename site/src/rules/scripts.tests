// Lets a test write a visit as a script, such as "you me, wait, closer, left window".
import ./errands { Errand }
import ./room { Spot }
import ./scents { Mix, Scent }
import ./turn { Move }
import ./visit { Visit }

pub fn mix_named(name: Str) -> Mix {
  Mix.of(Scent.all.filter(scent => name.contains(scent.word())))
}

pub fn move_named(name: Str) -> Move {
  match name {
    "wait" => :wait
    "closer" => :walk(Spot { x: 1000, y: 230 })
    "back" => :walk(Spot { x: 0, y: 230 })
    "left window" => :swing(:left)
    "right window" => :swing(:right)
    else => :say(mix_named(name))
  }
}

pub fn played(errand: Errand, script: Str) -> Visit {
  var visit = Visit(errand)
  for name in script.split(',') {
    if not visit.play(move_named(name.trim())) { panic("the move {name} was refused") }
  }

  visit
}
