// Plays whole visits by the rules and by the plain model, and compares them after every move.
import json
import random
import ./diary { Bookmark }
import ./errands { Errand }
import ./host { Feeling }
import ./language { Phrase }
import ./model { Game, spell, terms_of }
import ./room { Casement, Spot }
import ./scents { Scent }
import ./scripts { mix_named, move_named, perfect_visit }
import ./seals { seals_for }
import ./turn { Move }
import ./visit { Visit }

// It leans toward the next point and toward waiting, or few visits would get far.
pub fn some_move(game: Game, edit dice: random.Rng) -> Move {
  match dice.below(10) {
    0..=2 => :say(mix_named(game.next_point()?.0 else "you me"))
    3..=4 => :say(Phrase.all[dice.below(32)].mix())
    5 => :walk(Spot { x: dice.below(1001), y: dice.below(401) })
    6 => :swing(Casement.all[dice.below(2)])
    else => :wait
  }
}

pub fn compare(visit: Visit, game: Game) {
  now = visit.now()
  expect visit.ending()?.name == game.ending()
  expect seals_for(visit).map(seal => Text(seal.name)) == game.seals()
  expect visit.is_next_day() == game.is_next_day
  expect visit.can_call_again() == (game.next_day() is not none)
  expect visit.turns_left() == terms_of(game.errand).turns - game.lines.size
  expect (now.guest.x, now.guest.y) == game.guest
  expect now.mind.trust == game.trust and now.mind.points_made == game.points_made
  expect Scent.all.map(scent => visit.level_at_nose(scent)) == game.levels()
  expect now.air.map(
    cloud => (cloud.scent.word(), Int(cloud.center.x), Int(cloud.center.y), Int(cloud.strength))
  ) == game.air.map(puff => (puff.scent, puff.at.0, puff.at.1, puff.strength))

  turn = visit.turns.last() else return
  line = game.lines[turn.number - 1]
  expect spell(turn.smelled) == line.smelled and spell(turn.reaction.answer.mix()) == line.answer
  expect turn.reaction.feeling.name == line.mood and turn.trust_change() == line.trust_change
}

fn played_out(errand: Errand, seed: u32) -> Game {
  var visit = Visit(errand), game = Game(errand), dice = random.new(seed)
  compare(visit, game)
  while game.ending() is none {
    if dice.below(100) == 0 {
      visit.leave()
      game.has_left = true
    }

    move = some_move(game, edit dice)
    expect visit.play(move) == game.play(move)
    compare(visit, game)
  }

  expect json.decode<Bookmark>(json.encode(Bookmark.of(visit))).resume() == visit
  game
}

test "any visit goes as it does in the plain model, and comes back from its save" (
  errand: Errand,
  seed: u32,
) {
  _ = played_out(errand, seed)
}

test "such visits reach every ending and every mood" {
  var reached = Set<Text>()
  for errand in Errand.all {
    for seed in 0..40 {
      game = played_out(errand, u32(seed))
      reached.add(game.ending() else "")
      for line in game.lines { reached.add(line.mood) }
    }
  }

  for word in "agreed thrown_out out_of_time walked_out".words() { expect reached.has(word) }

  for feeling in Feeling.all { expect reached.has(feeling.name) }
}

// Random play seldom gets to the end of the harder errands, or earns full trust.
test "the perfect visits go as they do in the model, and earn every seal there" {
  for errand in Errand.all.filter(errand => errand != :social_call) {
    var visit = Visit(errand), game = Game(errand)
    for name in perfect_visit(errand).split(',') {
      expect visit.play(move_named(name.trim())) and game.play(move_named(name.trim()))
      compare(visit, game)
    }

    expect game.seals() == ["agreed", "brisk", "cherished"]
  }
}

test "every errand has the model's terms" {
  for errand in Errand.all {
    agenda = errand.agenda()
    expect terms_of(errand) == model.Terms {
      trust: errand.first_trust,
      needed: agenda.trust_needed,
      turns: errand.turns,
      par: errand.par,
      points: agenda.points.map(
        point => "{spell(point.phrase.mix())} > {spell(point.answer.mix())}"
      ),
    }
  }
}
