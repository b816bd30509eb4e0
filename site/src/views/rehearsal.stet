// The parts of the page that only a rehearsal has.
import icons { Icon }
import ../game
import ../narration { signed }
import ../rules/hints { hint_for }
import ../rules/turn { Move }
import ./words { NextMove, Saying }

pub view RehearsalBadge() {
  <p class="rehearsal"><Icon name={icons.cloud}/>"Rehearsal"</p>
}

pub view StopRehearsing() {
  <button class="ghost" on.click={game.stop_rehearsing()}>"Stop rehearsing"</button>
}

pub view TakeBack() {
  <button disabled={not game.can_take_back} on.click={game.take_back()}>
    <Icon name={icons.undo_2}/>
    "Take back"
  </button>
}

// Like the controls, it's about the next move even while the last one's air is drifting.
pub view Forecast() {
  live move: Move = if game.hand.is_empty() { :wait } else { :say(game.hand) }

  <p class="forecast" aria-live="polite">
    if game.visit.forecast(@move) is some(turn) {
      <small>"Forecast if you {if @move == :wait { "wait" } else { "uncork" }}: "</small>
      <span>
        if turn.smelled.is_empty() {
          <span class="quote">"Osmund smells nothing."</span>
        } else {
          <Saying mix={turn.smelled}/>
        }
      </span>
      <b class.gain={turn.trust_change() > 0} class.loss={turn.trust_change() < 0}>
        " trust {if turn.trust_change() == 0 { "unchanged" } else { signed(turn.trust_change()) }}"
      </b>
    }
  </p>
}

pub view Aids() {
  <div class="aids">
    <TakeBack/>
    <button disabled={not game.can_hint} on.click={game.ask_for_hint()}>
      <Icon name={icons.lightbulb}/>
      "Hint"
    </button>
    <p class="hint" aria-live="polite">
      if game.wants_hint { <Hint/> }
    </p>
  </div>
}

view Hint() {
  if hint_for(game.visit) is some(hint) {
    <small>
      if hint.aim == :point { "Toward your point: " } else { "For trust: " }
    </small>
    <span><NextMove room={game.visit.now()} move={hint.run.first}/></span>
  } else {
    "Nothing helps within two moves."
  }
}
