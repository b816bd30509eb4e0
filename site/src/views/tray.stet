// The guest's controls: the five bottles, and the things to do between remarks.
import icons { Icon }
import ../game
import ../rules/language { meaning }
import ../rules/room { Casement }
import ../rules/scents { Scent }
import ../rules/turn { Move }
import ../rules/visit { Ending, most_bottles }
import ../transcripts { headline }
import ./farewell { Onward }
import ./looking_back { LookingBack }
import ./rehearsal { Aids, Forecast, TakeBack }
import ./words { NextMove, Quote, Saying }

pub view Tray() {
  if game.recalled is some(turn) {
    <LookingBack turn={turn}/>
  } else if game.told.ending() is some(ending) {
    <Afterward ending={ending}/>
  } else {
    <Controls/>
  }
}

view Afterward(ending: Ending) {
  <section class="tray afterward" aria-label="The visit is over">
    <p class="quote">{headline(ending)}</p>
    <div class="row">
      <button on.click={game.open_sheet(:transcripts)}>"Read the transcripts"</button>
      if game.is_rehearsing { <TakeBack/> }
      <Onward/>
    </div>
  </section>
}

view Controls() {
  <section class="tray" aria-label="Your turn">
    if game.next_in_crib is some(move) { <Crib move={move}/> }
    <div class="bottles">
      for scent in Scent.all { <Bottle scent={scent}/> }
    </div>
    if game.is_rehearsing { <Forecast/> }
    <div class="remark">
      <p class="turns-left">
        <Icon name={icons.flame}/>
        "{game.visit.turns_left().with_noun("turn")} left"
      </p>
      <p class="meaning" aria-live="polite">
        if game.hand.is_empty() {
          <Prompt/>
        } else {
          <small>"You mean "</small>
          <Quote phrase={meaning(game.hand)}/>
        }
      </p>
      <button
        class="primary"
        disabled={not game.visit.allows(:say(game.hand))}
        on.click={game.uncork()}
      >
        "Uncork"
      </button>
    </div>
    if game.is_rehearsing { <Aids/> }
    <Pauses/>
  </section>
}

view Crib(move: Move) {
  <button class="crib" aria-live="polite" on.click={game.follow_crib()}>
    <Icon name={icons.notebook_pen}/>
    <span>"Follow my crib: " <b><NextMove room={game.visit.now()} move={move}/></b></span>
  </button>
}

// It keeps the next point beside the bottles, since on a phone the errand is out of sight.
view Prompt() {
  live agenda = game.told.errand.agenda()
  live mind = game.told.now().mind

  if @agenda.points.get(@mind.points_made) is some(point) {
    if @mind.is_too_wary(@agenda) {
      <small>"Trust is {@mind.trust}, and your last point needs {@agenda.trust_needed}. "</small>
      <span class="quote">"Say something else, kind and new."</span>
    } else {
      <small>"Pick up to {most_bottles} bottles. Osmund needs to smell "</small>
      <span><Saying mix={point.phrase.mix()}/></span>
    }
  } else {
    <small>"Pick up to {most_bottles} bottles to make a remark."</small>
  }
}

table character(scent: Scent) -> Str {
  :you    => "fleeting"
  :me     => "light"
  :gift   => "clinging"
  :danger => "sharp"
  :denial => "heavy"
}

table glass(scent: Scent) -> Str {
  :you    => "M20 14h8v12l7 6v24q0 4-4 4H17q-4 0-4-4V32l7-6z"
  :me     => "M20 14h8v10c3 9 12 15 12 24a16 12 0 0 1-32 0c0-9 9-15 12-24z"
  :gift   => "M20 14h8v12a17.2 17.2 0 1 1-8 0z"
  :danger => "M20 14h8v14l15 27q2 5-3 5H8q-5 0-3-5l15-27z"
  :denial => "M20 14h8v15h11q5 0 5 5v22q0 4-4 4H8q-4 0-4-4V34q0-5 5-5h11z"
}

view Bottle(scent: Scent) {
  live is_lost = not game.visit.errand.has_bottle(scent)

  <button
    class="plain bottle scent-{scent.name}"
    class.lost={@is_lost}
    aria-label={scent.word()}
    aria-pressed={game.hand.has(scent)}
    disabled={not game.can_toggle(scent)}
    on.click={game.toggle(scent)}
  >
    <svg viewBox="0 0 48 62" aria-hidden="true">
      <rect class="cork" x="19" y="6" width="10" height="10" rx="2"/>
      <path class="glass" d={glass(scent)}/>
      <path class="gleam" d="M18 42v9"/>
    </svg>
    <b>{scent.word()}</b>
    <small>
      if @is_lost { "lost" } else { {character(scent)} }
    </small>
  </button>
}

view Pauses() {
  <div class="pauses">
    <MoveButton move={:wait}><Icon name={icons.hourglass}/>"Wait"</MoveButton>
    <MoveButton move={game.step(-1, 0)}><Icon name={icons.arrow_left}/>"Step back"</MoveButton>
    <MoveButton move={game.step(1, 0)}><Icon name={icons.arrow_right}/>"Step closer"</MoveButton>
    for window in Casement.all {
      <MoveButton move={:swing(window)}>
        <Icon name={icons.wind}/>
        if game.visit.now().windows.is_open(window) { "Shut " } else { "Open " }
        "{window.name} window"
      </MoveButton>
    }
  </div>
}

view MoveButton(move: Move, children: view()) {
  <button disabled={not game.visit.allows(move)} on.click={game.play(move)}>children()</button>
}
