// The end of a visit: how it turned out, and the two transcripts side by side.
import icons { Icon }
import widgets/dialog
import ../game
import ../narration { Slip, deed, signed, slips }
import ../rules/errands { Errand }
import ../rules/seals { seals_for }
import ../rules/turn { Turn }
import ../rules/visit { Ending, Visit }
import ../transcripts { as_text, epilogue, headline, tally }
import ./rehearsal { RehearsalBadge, StopRehearsing }
import ./seal_views { Seals }
import ./words { Quote, Saying, Slips }

pub view Farewell(visit: Visit, ending: Ending) {
  <dialog.Dialog class="folio" aria-label="Transcripts" on.close={game.close_sheet()}>
    <header>
      if game.is_rehearsing { <RehearsalBadge/> }
      <h2 tabindex="-1" autofocus>{headline(ending)}</h2>
      <p class="epilogue">{epilogue(visit, ending)}</p>
      <p class="tally">{tally(visit)}</p>
      if visit.errand != :social_call {
        earned = seals_for(visit)
        if game.is_rehearsing {
          <p class="muted">"A rehearsal earns no seals."</p>
        } else if earned.is_empty() {
          <p class="muted">"No seals this time."</p>
        } else {
          <Seals errand={visit.errand} earned={earned}/>
        }
      }
    </header>
    <div class="transcripts">
      <div class="titles"><h3>"Your transcript"</h3><h3>"Osmund's transcript"</h3></div>
      <ol>
        for turn in visit.turns key turn.number {
          <li>
            <div class="yours"><GuestLine turn={turn}/><LookBackButton turn={turn.number}/></div>
            <HostLine turn={turn} notes={slips(visit, turn, :host)}/>
          </li>
        }
      </ol>
    </div>
    <footer>
      <CopyButton text={as_text(visit, is_rehearsal: game.is_rehearsing)}/>
      <button class="ghost" on.click={game.close_sheet()}>"Look at the room"</button>
      if game.is_rehearsing { <StopRehearsing/> }
      <Onward/>
    </footer>
  </dialog.Dialog>
}

view GuestLine(turn: Turn) {
  <div class="line guest">
    <span class="turn">"{turn.number} "</span>
    if turn.move is :say(mix) {
      <p class="said"><Saying mix={mix}/></p>
    } else {
      <p class="said quiet">"I {deed(turn)}."</p>
    }
  </div>
}

view LookBackButton(turn: Int) {
  <button
    class="plain look-back"
    aria-label="Look back at turn {turn}"
    on.click={game.look_back(turn)}
  >
    <Icon name={icons.eye}/>
    "Look back"
  </button>
}

view HostLine(turn: Turn, notes: List<Slip>) {
  <div class="line host" class.garbled={turn.is_garbled()}>
    <span class="turn">"{turn.number} "</span>
    if turn.smelled.is_empty() {
      <p class="said quiet">"I smelled nothing."</p>
    } else {
      <p class="said"><span class="sr-only">"Osmund smelled "</span><Saying mix={turn.smelled}/></p>
    }
    if not notes.is_empty() { <Slips slips={notes}/> }
    if turn.reaction.answer != :silence {
      <p class="reply">
        "I answered " <Quote phrase={turn.reaction.answer}/>
        if turn.reaction.feeling == :convinced { " " <b class="gain">"Point taken."</b> }
        if turn.trust_change() != 0 {
          " "
          <b class={if turn.trust_change() > 0 { "gain" } else { "loss" }}>
            "Trust {signed(turn.trust_change())}."
          </b>
        }
      </p>
    }
  </div>
}

view CopyButton(text: Text) {
  var label = "Copy both"

  <button
    class="ghost copy"
    aria-live="polite"
    on.click={@label = if await Clipboard.write(text) { "Copied" } else { "Couldn't copy" }}
  >
    <Icon name={icons.clipboard_copy}/>
    {@label}
  </button>
}

// The buttons that lead on from a visit that has ended.
pub view Onward() {
  live next: Errand? = if game.is_rehearsing {
    none
  } else if game.picked is none and game.visit.ending() == :agreed {
    game.visit.errand.next()
  } else {
    game.picked
  }

  <button
    class.primary={@next is none and not game.can_try_for_real}
    on.click={game.choose(game.visit.errand)}
  >
    "Try again"
  </button>
  if game.can_call_again {
    <button on.click={game.call_again()}>"Call again tomorrow"</button>
  }
  if game.can_try_for_real {
    <button class="primary" on.click={game.try_for_real()}>"Try it for real"</button>
  }
  if @next is some(errand) {
    <button class="primary" on.click={game.choose(errand)}>"Next: {errand.title}"</button>
  }
}
