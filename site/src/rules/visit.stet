// A whole visit, from the door to one of its endings. Its turns are both sides' transcripts.
import ./air { Cloud, Remnant, Source, clouds_of, level, remnants, smell, threshold }
import ./errands { Errand }
import ./host { Agenda, Mind, react }
import ./language { meaning }
import ./room { Spot, Windows }
import ./scents { Mix, Scent }
import ./turn { Move, Situation, Turn }

// The guest only has so many fingers.
pub const most_bottles = 3

pub type Ending = agreed | thrown_out | out_of_time | walked_out

// `carried` is the "not" that's left from the day before, and is empty unless this is a next day.
pub type Visit {
  pub readonly errand: Errand,
  pub readonly carried: List<Remnant>,
  pub readonly turns: List<Turn>,
  pub readonly has_left: Bool,
}
  claim @turns.size <= @errand.turns
  claim every i in 0..@turns.size { @turns[i].number == i + 1 }
  // The first turn begins in the errand's own air and any that was carried over, with the errand's
  // own trust and both windows shut.
  claim if @turns.first() is some(first) { is_opening(first.before, @errand, @carried) }
  // Each turn begins with the room that the one before it left, so nothing is tidied away.
  claim every i in 1..@turns.size { @turns[i].before == @turns[i - 1].after }
  // Every line of the host's transcript is what it smelled.
  claim every turn in @turns { turn.smelled == smell(turn.air, turn.before.mind.spot()) }
  // The host reacted to the literal meaning of that line, and to nothing else that the guest did.
  claim every turn in @turns {
    turn.reaction == react(turn.before.mind, @errand.agenda(), meaning(turn.smelled))
  }
  // A point only counts on a turn that makes it.
  claim every turn in @turns {
    turn.after.mind.points_made
      == turn.before.mind.points_made
        + (if makes_next_point(turn, @errand.agenda()) { 1 } else { 0 })
  }
  // The guest never uncorks a fourth bottle, or one that's lost.
  claim every turn in @turns {
    if turn.move is :say(mix) { can_uncork(mix, @errand) }
  }
  // No turn comes after the host's last word, and a walk always goes somewhere.
  claim every turn in @turns { could_be_taken(turn, @errand.agenda()) }

spec fn is_opening(room: Situation, errand: Errand, carried: [Remnant]) -> Bool {
  room.air == errand.leftovers() + clouds_of(carried)
    and room.mind == Mind { trust: errand.first_trust, points_made: 0, kindnesses: [] }
    and room.windows == Windows { is_left_open: false, is_right_open: false }
    and room.guest == Spot { x: 380, y: 230 }
    and room.guest.is_on_rug()
}

spec fn makes_next_point(turn: Turn, agenda: Agenda) -> Bool {
  mind = turn.before.mind
  point = agenda.points.get(mind.points_made) else return false
  turn.smelled == point.phrase.mix()
    and (mind.points_made + 1 < agenda.points.size or mind.trust >= agenda.trust_needed)
}

spec fn could_be_taken(turn: Turn, agenda: Agenda) -> Bool {
  (mind, guest) = (turn.before.mind, turn.before.guest)
  mind.trust > 0
    and (mind.points_made == 0 or mind.points_made != agenda.points.size)
    and (turn.move is not :walk(goal) or guest.walked_toward(goal) != guest)
}

spec fn can_uncork(mix: Mix, errand: Errand) -> Bool {
  mix != Mix {}
    and Scent.all.count(scent => mix.has(scent)) <= 3
    and not (errand == :lost_bottle and mix.denial)
}

pub fn Visit.new(errand: Errand, carried: List<Remnant> = []) -> Visit {
  claim result.errand == errand and result.turns.is_empty() and result.ending() is none
  claim result.carried == carried and result.now().air == errand.leftovers() + clouds_of(carried)

  Visit { errand, carried, turns: [], has_left: false }
}

pub fn Visit.now(self) -> Situation {
  claim if @turns.last() is some(turn) {
    result == turn.after
  } else {
    is_opening(result, @errand, @carried)
  }

  if @turns.last() is some(turn) { return turn.after }
  Situation {
    guest: Spot { x: 380, y: 230 },
    windows: Windows {},
    air: @errand.leftovers() + clouds_of(@carried),
    mind: Mind { trust: @errand.first_trust },
  }
}

// It's none while the visit is still going on.
pub fn Visit.ending(self) -> Ending? {
  spec last = @now().mind
  spec points = @errand.agenda().points.size
  spec is_agreed = points > 0 and last.points_made == points
  claim (result == :agreed) == is_agreed
  claim (result == :thrown_out) == (last.trust == 0 and not is_agreed)
  claim if result == :out_of_time { @turns.size == @errand.turns }
  claim if result == :walked_out { @has_left }
  claim (result is none)
    == (not is_agreed and last.trust > 0 and @turns.size < @errand.turns and not @has_left)

  mind = @now().mind
  if mind.points_made > 0 and mind.points_made == @errand.agenda().points.size { return :agreed }
  if mind.trust == 0 { return :thrown_out }
  if @turns.size == @errand.turns { return :out_of_time }
  if @has_left { :walked_out } else { none }
}

pub fn Visit.allows(self, move: Move) -> Bool {
  // Nothing is allowed once the visit has ended. Until then, the guest is never stuck.
  claim if @ending() is not none { not result }
  claim if @ending() is none and move is :wait | :swing(_) { result }
  claim if @ending() is none and move is :say(mix) { result == can_uncork(mix, @errand) }

  if @ending() is not none { return false }
  match move {
    :say(mix) => 1 <= mix.size() <= most_bottles and mix.scents().all(s => @errand.has_bottle(s))
    :walk(goal) => @now().guest.walked_toward(goal) != @now().guest
    :wait | :swing(_) => true
  }
}

// The turn that a move would bring, or none if it isn't allowed.
pub fn Visit.forecast(self, move: Move) -> Turn? {
  claim (result is none) == not @allows(move)
  claim if result is some(turn) {
    turn.after.mind.points_made
      == turn.before.mind.points_made
        + (if makes_next_point(turn, @errand.agenda()) { 1 } else { 0 })
  }

  if not @allows(move) { return none }
  Turn.play(@turns.size + 1, @now(), move, @errand.agenda())
}

// Takes a turn, or returns false if the move isn't allowed.
pub fn Visit.play(edit self, move: Move) -> Bool {
  claim result == (old self).allows(move)
  claim if not result { identical(self, old self) }

  // A turn adds one line to the transcripts, and never changes an earlier one.
  claim if result {
    @turns.size == old @turns.size + 1 and @turns[@turns.size - 1].move == move
  }

  claim every i in 0..old @turns.size { @turns[i] == (old @turns)[i] }
  claim @errand == old @errand and @carried == old @carried and @has_left == old @has_left

  // That turn is just the one that was forecast.
  claim if result { @turns.last() == (old self).forecast(move) }

  turn = @forecast(move) else return false
  @turns.push(turn)
  true
}

// The visit as it would be after a move, which is the same if the move isn't allowed.
pub fn Visit.after(self, move: Move) -> Visit {
  claim if @forecast(move) is some(turn) { result.now() == turn.after }

  var visit = self
  _ = visit.play(move)
  visit
}

pub fn Visit.leave(edit self) {
  claim @ending() is not none and @turns == old @turns and @errand == old @errand
  claim @carried == old @carried

  @has_left = true
}

pub fn Visit.is_next_day(self) -> Bool { not @carried.is_empty() }

pub fn Visit.can_call_again(self) -> Bool {
  claim result == (@ending() is not none and any cloud in @now().air { cloud.scent == :denial })

  @ending() is not none and @now().air.any(cloud => cloud.scent == :denial)
}

// The same errand afresh, with the "not" that this visit left in the room.
pub fn Visit.next_day(self) -> Visit {
  require @can_call_again()
  claim result == morning_after(@errand, @now().air) and result.is_next_day()

  morning_after(@errand, @now().air)
}

fn morning_after(errand: Errand, air: [Cloud]) -> Visit {
  claim result.errand == errand and result.turns.is_empty() and result.ending() is none
  claim result.now().air == errand.leftovers() + left_behind(air)

  // Nothing else carries over: no trust, point, kindness, window, spot or other scent.
  spec first_day = Visit(errand).now()
  claim result.now() == Situation { ..first_day, air: result.now().air }
  claim every cloud in result.now().air { cloud.scent == :denial or first_day.air.has(cloud) }

  Visit(errand, carried: remnants(air))
}

// Each cloud of "not", just as it was, except that it has stopped and is now yesterday's.
spec fn left_behind(air: [Cloud]) -> [Cloud] {
  air
    .filter(cloud => cloud.scent == :denial)
    .map(cloud => Cloud { ..cloud, goal: cloud.center, source: Source { ..cloud.source, turn: 0 } })
}

// The visit as it was after that many turns, before any goodbye.
pub fn Visit.up_to(self, count: Int) -> Visit {
  require 0 <= count <= @turns.size
  claim result.errand == @errand and result.turns == @turns[..count] and not result.has_left
  claim result.carried == @carried

  Visit { errand: @errand, carried: @carried, turns: @turns[..count], has_left: false }
}

// Plays the moves in order, and leaves out any that aren't allowed.
pub fn replay(errand: Errand, moves: [Move], carried: List<Remnant> = []) -> Visit {
  claim result.errand == errand and result.carried == carried and not result.has_left

  // If they're the moves of a visit, it has all that visit's turns.
  claim every original: Visit {
    if is_made_from(original, errand, carried, moves) { result.turns == original.turns }
  }

  var visit = Visit(errand, carried: carried)
  for at, move in moves {
    invariant visit.errand == errand and visit.carried == carried and not visit.has_left

    // So far it has that visit's turns, so the next move is allowed, and brings the same turn.
    invariant every original: Visit {
      if is_made_from(original, errand, carried, moves) { visit.turns == original.turns[..at] }
    }

    spec before = visit
    _ = visit.play(move)
    prove every original: Visit {
      if is_made_from(original, errand, carried, moves) { visit.turns == original.turns[..at + 1] }
    } by {
      if is_made_from(original, errand, carried, moves) { takes_same_turn(original, before, at) }
    }
  }

  visit
}

spec fn is_made_from(visit: Visit, errand: Errand, carried: [Remnant], moves: [Move]) -> Bool {
  visit.errand == errand
    and visit.carried == carried
    and visit.turns.size == moves.size
    and every i in 0..moves.size { visit.turns[i].move == moves[i] }
}

proof fn takes_same_turn(original: Visit, again: Visit, at: Int) {
  require again.errand == original.errand
    and again.carried == original.carried
    and not again.has_left
  require 0 <= at < original.turns.size and again.turns == original.turns[..at]
  claim again.allows(original.turns[at].move)
  claim again.forecast(original.turns[at].move) == original.turns[at]

  prove again.now() == original.turns[at].before
}

pub fn Visit.moves(self) -> List<Move> { @turns.map(turn => turn.move) }

pub fn Visit.turns_left(self) -> Int { @errand.turns - @turns.size }

// How strong a scent was at the host's latest sniff, or as the guest came in.
pub fn Visit.level_at_nose(self, scent: Scent) -> Int {
  claim if @turns.last() is some(turn) { turn.smelled.has(scent) == (result >= threshold) }
  claim result
    == if @turns.last() is some(turn) {
      level(turn.air, scent, turn.before.mind.spot())
    } else {
      level(@now().air, scent, Mind { trust: @errand.first_trust }.spot())
    }

  if @turns.last() is some(turn) { return level(turn.air, scent, turn.nose()) }
  level(@now().air, scent, @now().mind.spot())
}

// A visit depends on nothing but its errand, the air that was carried over and its moves. So a
// rehearsal goes just as a real visit would, whatever was taken back on the way.
pub proof fn same_moves_same_visit(one: Visit, other: Visit) {
  require one.errand == other.errand
    and one.carried == other.carried
    and one.moves() == other.moves()
  claim one.turns == other.turns
  claim if one.has_left == other.has_left { one.ending() == other.ending() }

  prove every i in 0..one.turns.size { one.turns[i] == other.turns[i] } by {
    same_turn(one, other, i)
  }
}

proof fn same_turn(one: Visit, other: Visit, at: Int) {
  require one.errand == other.errand
    and one.carried == other.carried
    and one.moves() == other.moves()
  require 0 <= at < one.turns.size
  claim one.turns[at] == other.turns[at]

  if at > 0 { same_turn(one, other, at - 1) }
}

// There's no agreement by accident. The host has smelled each point, after all the ones before it,
// and had enough trust when it smelled the last.
pub proof fn agreement_is_earned(visit: Visit, position: Int) {
  spec agenda = visit.errand.agenda()

  require visit.ending() == :agreed and 0 <= position < agenda.points.size

  claim any turn in visit.turns {
    turn.before.mind.points_made == position
      and turn.smelled == agenda.points[position].phrase.mix()
      and (position + 1 < agenda.points.size or turn.before.mind.trust >= agenda.trust_needed)
  }

  was_made(visit, position, visit.turns.size - 1)
}

proof fn was_made(visit: Visit, position: Int, latest: Int) {
  require 0 <= latest < visit.turns.size
    and 0 <= position < visit.turns[latest].after.mind.points_made
  claim any turn in visit.turns {
    turn.before.mind.points_made == position and makes_next_point(turn, visit.errand.agenda())
  }

  if latest > 0 and position < visit.turns[latest].before.mind.points_made {
    was_made(visit, position, latest - 1)
  }
}
