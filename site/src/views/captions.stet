// The latest turn in words: what the guest meant, what the host smelled, and what it answered.
import ../game
import ../narration { Slip, deed, mood, signed, slips }
import ../rules/turn { Turn }
import ./words { Saying, Slips }

pub view Captions() {
  <div class="captions" role="status">
    if game.shown.turns.last() is some(turn) {
      <Meant turn={turn} key={turn.number}/>
      if game.told.turns.size == turn.number {
        <Outcome turn={turn} notes={slips(game.shown, turn, :narrator)}/>
      }
    } else {
      <p class="caption welcome">
        <span class="quote">"Your neighbor Osmund speaks only in smells."</span>
        <small>"Whatever you uncork stays in the room, and joins in with what you say next."</small>
      </p>
    }
  </div>
}

view Meant(turn: Turn) {
  <p class="caption meant">
    if turn.move is :say(mix) {
      <small>"Turn {turn.number}: you meant "</small>
      <span class="saying"><Saying mix={mix}/></span>
    } else {
      <small>"Turn {turn.number}: you "</small>
      <span class="quote">"{deed(turn)}."</span>
    }
  </p>
}

view Outcome(turn: Turn, notes: List<Slip>) {
  <p class="caption smelled" class.garbled={turn.is_garbled()}>
    <small>"Osmund smelled "</small>
    if turn.smelled.is_empty() {
      <span class="quote">"nothing."</span>
    } else {
      <span class="saying"><Saying mix={turn.smelled}/></span>
    }
  </p>
  <p class="caption answered feeling-{turn.reaction.feeling.name}">
    <small>
      "It {mood(turn.reaction.feeling)}"
      if turn.trust_change() != 0 { " (trust {signed(turn.trust_change())})" }
      ". "
    </small>
    if turn.reaction.answer != :silence {
      <span class="saying"><Saying mix={turn.reaction.answer.mix()}/></span>
    }
  </p>
  if not notes.is_empty() { <div class="why"><Slips slips={notes}/></div> }
}
