import ../rules/errands { Errand }
import ../rules/scripts { played }
import ../rules/turn { Move }
import ../rules/visit { replay }

fn visible(frame: Frame) -> List<Wisp> { frame.wisps.filter(wisp => wisp.strength > 0.0) }

fn are_alike(first: [Wisp], second: [Wisp]) -> Bool {
  first.size == second.size and first.size.all_below(i => {
    first[i].scent == second[i].scent
      and first[i].center.distance_to(second[i].center) < 0.001
      and first[i].radius.is_near(second[i].radius, 0.001)
      and first[i].strength.is_near(second[i].strength, 0.001)
  })
}

test "at the sniff, the picture has the air that the host smelled" (
  errand: Errand,
  moves: List<Move>,
) {
  visit = replay(errand, moves)
  turn = visit.turns.last() else return
  frame = frame_at(visit, drift_seconds)
  expect are_alike(visible(frame), turn.air.map(cloud => wisp_of(cloud)))
  expect frame.air == turn.air and frame.nose == turn.before.mind.spot()
  expect frame.host.nose == in_air(turn.before.mind.spot()) and frame.host.smelled == turn.smelled
}

test "nothing jumps when a turn begins" {
  before = frame_at(played(:sugar, "you me, you gift"), 60.0)
  after = frame_at(played(:sugar, "you me, you gift, right window"), 0.0)
  expect are_alike(visible(before), visible(after))
  expect before.host.nose == after.host.nose and before.openness == after.openness
  expect before.candle == after.candle
}

test "yesterday's last answer doesn't jump back to the trunk as the next day's first turn begins" {
  before = frame_at(played(:lost_bottle, "me gift, tomorrow"), 60.0)
  after = frame_at(played(:lost_bottle, "me gift, tomorrow, wait"), 0.0)
  expect visible(before).size == 1 and are_alike(visible(before), visible(after))
}

test "the host gives nothing away until the air has reached it" {
  host = frame_at(played(:sugar, "you me"), 1.0).host
  expect host.smelled.is_empty() and host.feeling == :idle
}

test "the candle burns down with the turns" {
  expect frame_at(Visit(:sugar), 0.0).candle == 1.0
  expect frame_at(replay(:sugar, List.filled(7, Move.wait)), 9.0).candle == 0.5
}

test "only the window that was opened is drawn open" {
  expect frame_at(played(:sugar, "right window"), 9.0).openness == [(:left, 0.0), (:right, 1.0)]
}

test "the first picture has the errand's own air" {
  frame = frame_at(Visit(:yesterday), 0.0)
  expect visible(frame).map(wisp => (wisp.scent, wisp.strength))
    == [(:denial, 90.0), (:denial, 90.0)]
  expect frame.air == Errand.yesterday.leftovers()
}

test "the host's answer is drawn once it has sniffed, and not before" {
  visit = played(:mushrooms, "me danger")
  expect not visible(frame_at(visit, 1.0)).any(wisp => wisp.source.speaker == :host)
  answer_wisps = visible(frame_at(visit, 9.0)).filter(wisp => wisp.source.speaker == :host)
  expect answer_wisps.map(wisp => wisp.scent) == [:you, :denial]
}
