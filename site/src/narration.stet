// Puts a turn into words, for the captions and for the transcripts.
import ./rules/air { Source, sources }
import ./rules/host { Feeling }
import ./rules/language { Phrase }
import ./rules/scents { Mix, Scent }
import ./rules/turn { Move, Situation, Turn }
import ./rules/visit { Visit }

pub fn quoted(phrase: Phrase) -> Text { "“{phrase.words}”" }

pub fn title(visit: Visit) -> Text {
  "{visit.errand.title}{if visit.is_next_day() { ", the next day" } else { "" }}"
}

// What the guest did, in a form that can follow "You" or "I".
pub fn deed(turn: Turn) -> Text {
  match turn.move {
    :say(_) => "meant"
    :wait => "waited"
    :walk(_) => walk_words(turn)
    :swing(window) if turn.after.windows.is_open(window) => "opened the {window.name} window"
    :swing(window) => "shut the {window.name} window"
  }
}

fn walk_words(turn: Turn) -> Str {
  across = turn.after.guest.x - turn.before.guest.x
  along = turn.after.guest.y - turn.before.guest.y
  if across.abs() < along.abs() { return "stepped aside" }
  if across > 0 { "stepped closer" } else { "stepped back" }
}

// What a move that's yet to be made is called, which is what its button or its key is called.
pub fn move_name(room: Situation, move: Move) -> Text {
  match move {
    :say(_) => "Uncork"
    :wait => "Wait"
    :walk(_) if room.is_same_move(move, room.step(-1, 0)) => "Step back"
    :walk(_) if room.is_same_move(move, room.step(1, 0)) => "Step closer"
    :walk(_) if room.is_same_move(move, room.step(0, -1)) => "Step toward the windows"
    :walk(_) if room.is_same_move(move, room.step(0, 1)) => "Step away from the windows"
    :walk(_) => "Walk to the spot that I clicked"
    :swing(window) if room.windows.is_open(window) => "Shut {window.name} window"
    :swing(window) => "Open {window.name} window"
  }
}

pub table mood(feeling: Feeling) -> Str {
  :idle        => "sips its tea"
  :convinced   => "takes your point"
  :unconvinced => "doesn't trust you enough"
  :pleased     => "is pleased"
  :unmoved     => "is unmoved"
  :offended    => "is offended"
}

pub fn signed(number: Int) -> Text {
  if number < 0 { "−{-number}" } else if number > 0 { "+{number}" } else { "0" }
}

// Scents that went astray for one reason: they were uncorked but not smelled, or the other way
// round.
pub data Slip { key reason: Text, scents: Mix }

// The captions speak of the host, and its transcript is in its own voice.
pub table Voice | possessive: Str {
  narrator      | "its"
  host          | "my"
}

pub fn slips(visit: Visit, turn: Turn, voice: Voice) -> List<Slip> {
  var scents_by_reason = Map<Text, List<Scent>>()
  for scent in Scent.all {
    was_meant = turn.move is :say(mix) and mix.has(scent)
    if was_meant == turn.smelled.has(scent) { continue }
    reason = if was_meant { shortfall(turn, scent) } else { stray(visit, turn, scent, voice) }
    scents_by_reason.get_or_insert(reason, []).push(scent)
  }

  scents_by_reason.map((reason, scents) => Slip { reason, scents: Mix.of(scents) })
}

// This is about the new remark's cloud alone, whatever older ones give.
fn shortfall(turn: Turn, scent: Scent) -> Text {
  remark = Source { speaker: :guest, turn: turn.number }
  has_arrived = sources(turn.air, scent, turn.nose()).has(remark)
  if has_arrived { "arrived too faint" } else { "hadn't got there" }
}

// If several clouds added up to the scent, the strongest takes the blame.
fn stray(visit: Visit, turn: Turn, scent: Scent, voice: Voice) -> Text {
  source = sources(turn.air, scent, turn.nose()).first() else panic("a smell comes from a cloud")
  if source.turn == 0 { return "lingered from yesterday" }
  if source.speaker == :host {
    return "came from {voice.possessive} own answer on turn {source.turn}"
  }

  has_lingered = visit.turns.any(
    earlier => source.turn <= earlier.number < turn.number and earlier.smelled.has(scent)
  )
  "{if has_lingered { "lingered" } else { "arrived late" }} from turn {source.turn}"
}
