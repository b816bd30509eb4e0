// Puts a turn into words, for the captions and for the transcripts.
import ./rules/air { Source, level, sources }
import ./rules/host { Feeling }
import ./rules/language { Phrase }
import ./rules/scents { Scent }
import ./rules/turn { Turn }

pub fn quoted(phrase: Phrase) -> Text { "“{phrase.words}”" }

// What the guest did, in a form that can follow "You" or "I".
pub fn deed(turn: Turn) -> Text {
  match turn.move {
    :say(_) => "meant"
    :wait => "waited"
    :walk(_) => walk_words(turn)
    :swing(window) if turn.after.windows.is_open(window) => "opened the {window.name} window"
    :swing(window) => "shut the {window.name} window"
  }
}

fn walk_words(turn: Turn) -> Str {
  across = turn.after.guest.x - turn.before.guest.x
  along = turn.after.guest.y - turn.before.guest.y
  if across.abs() < along.abs() { return "stepped aside" }
  if across > 0 { "stepped closer" } else { "stepped back" }
}

pub table mood(feeling: Feeling) -> Str {
  :idle        => "sips its tea"
  :convinced   => "takes your point"
  :unconvinced => "doesn't trust you enough"
  :pleased     => "is pleased"
  :unmoved     => "is unmoved"
  :offended    => "is offended"
}

pub fn signed(number: Int) -> Text {
  if number < 0 { "−{-number}" } else if number > 0 { "+{number}" } else { "0" }
}

// A way in which what the host smelled differs from what the guest had just uncorked.
pub data Slip { key scent: Scent, reason: Text }

pub fn slips(turn: Turn) -> List<Slip> {
  Scent.all.filter_map(scent => {
    was_meant = turn.move is :say(mix) and mix.has(scent)
    if was_meant == turn.smelled.has(scent) { return none }
    Slip { scent, reason: if was_meant { shortfall(turn, scent) } else { stray(turn, scent) } }
  })
}

fn shortfall(turn: Turn, scent: Scent) -> Text {
  if level(turn.air, scent, turn.nose()) == 0 { "hadn't got there" } else { "was too faint" }
}

// If several clouds added up to the scent, the strongest takes the blame.
fn stray(turn: Turn, scent: Scent) -> Text {
  source = sources(turn.air, scent, turn.nose()).first() else panic("a smell comes from a cloud")
  "was {origin(source)}"
}

fn origin(source: Source) -> Text {
  when = if source.turn == 0 { "yesterday" } else { "turn {source.turn}" }
  if source.speaker == :host { "its own, from {when}" } else { "left from {when}" }
}
