// How a visit is summed up, and both sides' transcripts as plain text.
import ./narration { deed, quoted, title }
import ./rules/language { meaning }
import ./rules/scents { Mix }
import ./rules/turn { Turn }
import ./rules/visit { Ending, Visit }
import ./stories { story }

pub table headline(ending: Ending) -> Str {
  :agreed      => "An understanding"
  :thrown_out  => "Shown the door"
  :out_of_time => "The candle has gone out"
  :walked_out  => "You take your leave"
}

pub fn epilogue(visit: Visit, ending: Ending) -> Text {
  match ending {
    :agreed => story(visit.errand).reward
    :thrown_out => "Osmund hands you your hat. The house will be aired for a week."
    :out_of_time | :walked_out => parting_words(visit)
  }
}

fn parting_words(visit: Visit) -> Text {
  last = visit.turns.last_where(turn => not turn.smelled.is_empty())
    else return "Osmund found you a very restful guest."
  "Osmund will remember your parting words: {quoted(last.heard())}"
}

pub fn tally(visit: Visit) -> Text {
  remarks = visit.turns.count(turn => turn.move is :say(_))
  intact = remarks - visit.turns.count(turn => turn.is_garbled())
  length = visit.turns.size.with_noun("turn")
  if remarks == 0 { return "{length}, and no remarks." }
  "{length}. {intact} of {remarks.with_noun("remark")} arrived as you meant."
}

pub fn as_text(visit: Visit, is_rehearsal: Bool = false) -> Text {
  mine = visit.turns.map(turn => guest_line(turn)).join("\n")
  its = visit.turns.map(turn => host_line(turn)).join("\n")
  heading = "{title(visit)}{if is_rehearsal { " (Rehearsal)" } else { "" }}"
  "Still Hanging in the Air: {heading}\n\nMy transcript\n{mine}\n\nOsmund's transcript\n{its}\n"
}

fn guest_line(turn: Turn) -> Text {
  if turn.move is :say(mix) { return "{turn.number}. I meant {spelled(mix)}" }
  "{turn.number}. I {deed(turn)}."
}

fn host_line(turn: Turn) -> Text {
  if turn.smelled.is_empty() { return "{turn.number}. I smelled nothing." }
  "{turn.number}. I smelled {spelled(turn.smelled)} and answered {spelled(turn.reaction.answer.mix())}"
}

fn spelled(mix: Mix) -> Text { "{quoted(meaning(mix))} ({mix.spelling()})" }
