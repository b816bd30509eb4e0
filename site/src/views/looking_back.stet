// What takes the tray's place while the guest is looking back at a turn.
import icons { Icon }
import ../game

pub view LookingBack(turn: Int) {
  <section class="looking-back" aria-label="Looking back" tabindex="-1" autofocus>
    <div class="stepper">
      <button disabled={not game.can_look(-1)} on.click={game.look(-1)}>
        <Icon name={icons.chevron_left}/>
        "Earlier"
      </button>
      <p class="when" aria-live="polite">
        <small>"Looking back at "</small>
        <span class="quote">
          if turn == 0 { "the opening" } else { "turn {turn} of {game.visit.turns.size}" }
        </span>
      </p>
      <button disabled={not game.can_look(1)} on.click={game.look(1)}>
        "Later"
        <Icon name={icons.chevron_right}/>
      </button>
    </div>
    <div class="ways-out">
      <button on.click={game.return_to_transcripts()}>"Back to the transcripts"</button>
      if game.can_rehearse {
        <button class="primary" on.click={game.rehearse()}>"Rehearse from here"</button>
      }
    </div>
  </section>
}
