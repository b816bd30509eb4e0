// Calls again day after day, by the rules and by the plain model.
import json
import random
import ./diary { Bookmark }
import ./errands { Errand }
import ./model { Game }
import ./room { Windows }
import ./scents { Scent }
import ./scripts { played }
import ./visit { Visit }
import ./whole_visits { compare, some_move }

// The visits are mostly short, so that a cloud often lasts for several nights.
test "day after day goes as it does in the plain model, and comes back from its save" (
  errand: Errand,
  seed: u32,
) {
  var visit = Visit(errand), game = Game(errand), dice = random.new(seed)
  for _ in 0..60 {
    if game.ending() is not none {
      visit = if visit.can_call_again() { visit.next_day() } else { Visit(errand) }
      game = game.next_day() else Game(errand)
    } else if not game.lines.is_empty() and dice.below(4) == 0 {
      visit.leave()
      game.has_left = true
    } else {
      move = some_move(game, edit dice)
      expect visit.play(move) == game.play(move)
    }

    compare(visit, game)
    expect json.decode<Bookmark>(json.encode(Bookmark.of(visit))).resume() == visit
  }
}

test "only “not” lasts the night, and the room and the host are as on any first day" {
  now = played(:social_call, "closer, me danger not, right window, tomorrow").now()
  expect not now.air.is_empty() and now.air.all(cloud => cloud.scent == :denial)
  expect now.windows == Windows {} and now.guest == Visit(:social_call).now().guest
  expect now.mind == Visit(:social_call).now().mind
}

test "the host's last answer lasts the night, at its full strength" {
  visit = played(:lost_bottle, "me gift, tomorrow")
  expect visit.now().air.map(cloud => (cloud.source.speaker, cloud.strength)) == [(:host, 100)]
}

test "the errand's usual air is there again, beside what's left of yesterday's" {
  visit = played(:yesterday, "wait, tomorrow")
  expect visit.now().air.map(cloud => Int(cloud.strength)) == [90, 90, 72, 72]
  expect played(:sugar, "not, tomorrow").now().air.map(cloud => cloud.scent)
    == [:you, :me, :gift, :denial]
}

test "a cloud that was on its way stays where it was, spreads and fades, and follows a window" {
  clouds = ["tomorrow", "tomorrow, wait", "tomorrow, wait, left window"].map(script => {
    cloud = played(:jam, "not, {script}").now().air[0]
    (Int(cloud.center.x), Int(cloud.center.y), Int(cloud.radius), Int(cloud.strength))
  })

  expect clouds == [(570, 221, 175, 80), (570, 221, 200, 64), (521, 187, 225, 35)]
}

test "the faintest cloud is enough to call again, but only once the visit has ended" {
  var faint = played(:jam, "back, not, left window, wait, wait, wait, left window")
  expect faint.now().air.map(cloud => (cloud.scent, cloud.strength)) == [(:denial, 5)]
  expect not faint.can_call_again()
  var gone = faint.after(:wait)
  faint.leave()
  gone.leave()
  expect faint.can_call_again() and not gone.can_call_again()
}
