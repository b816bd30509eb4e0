// Proofs that smells really carry: that the figures for speed, fading and reach work together, so
// that the host can smell both its guest and itself. Nothing here runs.
import ./air { Cloud, drift }
import ./room { Casement, Spot, Windows }
import ./scents { Mix, Scent }
import ./turn { Turn, answer, remark }
import ./visit { Visit }

// With the windows shut, any "gift" or "not" in the host's answer is in its next sniff, wherever
// the guest stands and whatever the guest does.
pub proof fn smells_its_own_answer(first: Turn, next: Turn, scent: Scent) {
  require next.before == first.after and next.after.windows == Windows {}
  require scent is :gift | :denial and first.reaction.answer.mix().has(scent)
  claim next.smelled.has(scent)

  if answer(first.number, first.reaction, first.after.guest).first_where(c => c.scent == scent)
      is some(cloud) {
    sigh_stays_near(cloud)
    is_smelled(next, cloud)
  }
}

// From the front of the rug with the windows shut, every bottle that's uncorked is in that turn's
// sniff, however far off the host stands.
pub proof fn smells_a_close_remark(turn: Turn, said: Mix, scent: Scent) {
  require turn.move == :say(said) and said.has(scent) and turn.after.windows == Windows {}
  require turn.before.guest.is_on_rug() and turn.before.guest.x == 580
  claim turn.smelled.has(scent)

  if remark(turn.number, turn.before, turn.move).first_where(c => c.scent == scent) is some(cloud) {
    remark_comes_near(cloud)
    is_smelled(turn, cloud)
  }
}

proof fn is_smelled(turn: Turn, cloud: Cloud) {
  require turn.before.air.has(cloud) or remark(turn.number, turn.before, turn.move).has(cloud)
  require cloud.drifted(turn.after.windows).level_at(turn.before.mind.spot()) >= 20
  claim turn.smelled.has(cloud.scent)

  prove turn.air.has(cloud.drifted(turn.after.windows))
}

proof fn sigh_stays_near(cloud: Cloud) {
  require cloud.source.speaker == :host and cloud.scent is :gift | :denial
  require cloud.strength == 100 and cloud.radius == 150
  claim cloud.drifted(Windows {}).level_at(cloud.center) >= 20

  goes_no_further(cloud.center, cloud.goal, if cloud.scent == :gift { 136 } else { 76 })
}

proof fn remark_comes_near(cloud: Cloud) {
  require cloud.source.speaker == :guest and cloud.strength == 100 and cloud.radius == 150
  require 0 <= cloud.goal.x - cloud.center.x <= 270 and -130 <= cloud.goal.y - cloud.center.y <= 130
  claim cloud.drifted(Windows {}).level_at(cloud.goal) >= 20

  // Every scent but "not" gets all the way there in a turn.
  spec distance = cloud.center.distance_squared(cloud.goal).isqrt()
  prove distance < 300
  if cloud.scent == :denial and distance > 190 {
    spec end = cloud.center.toward(cloud.goal, 190)
    prove -101 <= end.x - cloud.goal.x <= 101 and -50 <= end.y - cloud.goal.y <= 50
    prove end.distance_squared(cloud.goal) <= 101 * 101 + 50 * 50
  }
}

// Rounding never carries a cloud a whole unit too far.
proof fn goes_no_further(start: Spot, goal: Spot, length: u16) {
  claim start.toward(goal, length).distance_squared(start) < (length + 1) * (length + 1)

  spec across = goal.x - start.x
  spec along = goal.y - start.y
  spec distance = start.distance_squared(goal).isqrt()
  if distance > length {
    scales_down(across, length, distance)
    scales_down(along, length, distance)
    spec x = across * length / distance
    spec y = along * length / distance
    stays_short(x * x + y * y, across * across + along * along, length, distance)
  }
}

proof fn scales_down(gap: Int, length: Int, distance: Int) {
  require 0 <= length < distance

  spec step = gap * length / distance
  claim step * step * (distance * distance) <= gap * gap * (length * length)

  prove (step * distance).abs() <= (gap * length).abs()
}

proof fn stays_short(moved: Int, whole: Int, length: Int, distance: Int) {
  require 0 <= length < distance and 0 <= whole < (distance + 1) * (distance + 1)
  require moved * (distance * distance) <= whole * (length * length)
  claim moved < (length + 1) * (length + 1)

  prove whole * (length * length) <= ((distance + 1) * length) * ((distance + 1) * length)
}

// Yesterday's apology is in the first sniff of its errand, whatever the guest does first.
pub proof fn smells_yesterdays_apology(visit: Visit) {
  require visit.errand == :yesterday and visit.turns.size > 0
  claim visit.turns[0].smelled.denial

  spec first = visit.turns[0]

  // One move can't open both windows, and the apology outlasts either one.
  prove first.after.windows != Windows { is_left_open: true, is_right_open: true }
  apology_stays_near(first.before.air[0], first.after.windows)
  is_smelled(first, first.before.air[0])
}

proof fn apology_stays_near(cloud: Cloud, windows: Windows) {
  require cloud.scent == :denial and cloud.strength == 90 and cloud.radius == 220
  require cloud.center == Spot { x: 800, y: 230 } and cloud.goal == cloud.center
  require not (windows.is_left_open and windows.is_right_open)
  claim cloud.drifted(windows).level_at(Spot { x: 790, y: 210 }) >= 20

  prove cloud.center.toward(Casement.left.spot(), 60) == Spot { x: 745, y: 207 }
  prove cloud.center.toward(Casement.right.spot(), 60) == Spot { x: 788, y: 172 }
}
