// One turn: the guest does something, the air drifts, and the host sniffs and answers.
import json { Json }
import ./air { Cloud, Source, drift, smell, uncork }
import ./host { Agenda, Mind, Reaction, react }
import ./language { Phrase, meaning }
import ./room { Casement, Spot, Windows, nearest_on_rug, stride }
import ./scents { Mix, Scent }

pub type Move = say(Mix) | wait | walk(Spot) | swing(Casement)
pub Move is Json

// The room as it is between two turns.
pub data Situation { guest: Spot, windows: Windows, air: List<Cloud>, mind: Mind }

// A stride in a direction, where (1, 0) is toward the host.
pub fn Situation.step(self, across: Int, along: Int) -> Move {
  :walk(nearest_on_rug(@guest.x + across * stride, @guest.y + along * stride))
}

// Two walks are the same move if they end on the same spot, wherever each was aimed.
pub fn Situation.is_same_move(self, first: Move, second: Move) -> Bool {
  if first is :walk(one) and second is :walk(other) {
    return @guest.walked_toward(one) == @guest.walked_toward(other)
  }

  first == second
}

// `air` is the air at the moment of the sniff, before the host's answer has joined it.
pub type Turn {
  pub readonly number: Int,
  pub readonly move: Move,
  pub readonly before: Situation,
  pub readonly air: List<Cloud>,
  pub readonly smelled: Mix,
  pub readonly reaction: Reaction,
  pub readonly after: Situation,
}
  // The record is exactly what was strong enough where the host stood. The move has no say in it.
  claim @smelled == smell(@air, @before.mind.spot())
  // That air has all that was already in the room, as well as the new remark.
  claim @air == drift(@before.air + remark(@number, @before, @move), @after.windows)
  // The host's answer stays in the room with the rest.
  claim @after.air == @air + answer(@number, @reaction, @after.guest)
  claim @after.mind == @reaction.mind
  // The guest only moves by walking, and a window only by being swung.
  claim @after.guest
    == if @move is :walk(goal) { @before.guest.walked_toward(goal) } else { @before.guest }
  claim every window: Casement {
    (@after.windows.is_open(window) != @before.windows.is_open(window)) == (@move == :swing(window))
  }

pub fn Turn.play(number: Int, before: Situation, move: Move, agenda: Agenda) -> Turn {
  claim result.number == number and result.move == move and result.before == before
  claim result.reaction == react(before.mind, agenda, meaning(result.smelled))

  guest = if move is :walk(goal) { before.guest.walked_toward(goal) } else { before.guest }
  windows = if move is :swing(window) { before.windows.toggled(window) } else { before.windows }
  air = drift(before.air + remark(number, before, move), windows)
  smelled = smell(air, before.mind.spot())
  reaction = react(before.mind, agenda, meaning(smelled))
  after = Situation {
    guest,
    windows,
    air: air + answer(number, reaction, guest),
    mind: reaction.mind,
  }

  Turn { number, move, before, air, smelled, reaction, after }
}

// A move that's taken for the crib's own leaves the room just as that one would.
pub proof fn same_move_same_room(
  number: Int,
  room: Situation,
  one: Move,
  other: Move,
  agenda: Agenda,
) {
  require room.is_same_move(one, other)
  claim Turn.play(number, room, one, agenda).after == Turn.play(number, room, other, agenda).after
}

// The clouds that the guest lets out with a move.
pub fn remark(number: Int, before: Situation, move: Move) -> List<Cloud> {
  claim every scent: Scent {
    result.any(cloud => cloud.scent == scent) == (move is :say(said) and said.has(scent))
  }

  claim if move is :say(said) { result.size == said.size() }
  claim every cloud in result {
    cloud == Cloud {
      scent: cloud.scent,
      source: Source { speaker: :guest, turn: number },
      center: before.guest,
      goal: before.mind.spot(),
      radius: 150,
      strength: 100,
    }
  }

  :say(mix) = move else return []
  uncork(mix, Source { speaker: :guest, turn: number }, before.guest, before.mind.spot())
}

// The clouds that the host lets out, from wherever it has shuffled to.
pub fn answer(number: Int, reaction: Reaction, guest: Spot) -> List<Cloud> {
  claim every scent: Scent {
    result.any(cloud => cloud.scent == scent) == reaction.answer.mix().has(scent)
  }

  claim result.size == reaction.answer.mix().size()
  claim every cloud in result {
    cloud == Cloud {
      scent: cloud.scent,
      source: Source { speaker: :host, turn: number },
      center: reaction.mind.spot(),
      goal: guest,
      radius: 150,
      strength: 100,
    }
  }

  uncork(
    reaction.answer.mix(),
    Source { speaker: :host, turn: number },
    reaction.mind.spot(),
    guest,
  )
}

pub fn Turn.heard(self) -> Phrase { meaning(@smelled) }

pub fn Turn.trust_change(self) -> Int { @after.mind.trust - @before.mind.trust }

// Whether the host smelled something other than what the guest had just uncorked.
pub fn Turn.is_garbled(self) -> Bool { @move is :say(mix) and mix != @smelled }

// Where the host stood when it sniffed.
pub fn Turn.nose(self) -> Spot { @before.mind.spot() }
