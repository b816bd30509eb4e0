// How to play.
import widgets/dialog
import widgets/shortcuts
import ../game
import ../keys
import ../rules/air { threshold }
import ../rules/scents { Mix }
import ../rules/visit { most_bottles }
import ./words { Saying }

pub view Help() {
  <dialog.Dialog class="folio" aria-label="How to play" on.close={game.close_sheet()}>
    <h2 tabindex="-1" autofocus>"How to be understood"</h2>
    <div class="help" role="region" aria-label="The rules and the keys" tabindex="0">
      <div>
        <Example/>
        <Rules/>
        <GoingOver/>
      </div>
      <div class="keys">
        <shortcuts.Sheet commands={keys.commands}/>
        <h3>"While looking back"</h3>
        <shortcuts.Sheet commands={keys.looking_commands}/>
        <h3>"In a rehearsal"</h3>
        <shortcuts.Sheet commands={keys.rehearsing_commands}/>
        <h3>"With a crib"</h3>
        <shortcuts.Sheet commands={keys.crib_commands}/>
      </div>
    </div>
    <footer><button on.click={game.close_sheet()}>"Close"</button></footer>
  </dialog.Dialog>
}

view Example() {
  <dl class="example">
    <dt>"You apologize"</dt>
    <dd><Saying mix={Mix.of([:me, :danger, :denial])}/></dd>
    <dt>"Later, you offer"</dt>
    <dd><Saying mix={Mix.of([:you, :gift])}/></dd>
    <dt>"Osmund smells"</dt>
    <dd><Saying mix={Mix.of([:you, :gift, :denial])}/></dd>
  </dl>
}

view Rules() {
  <p>
    <b>"Do one thing each turn. "</b>
    "Uncork up to {most_bottles} bottles, wait, walk or swing a window. You can click the rug and the windows too. Then the air drifts, and Osmund sniffs it."
  </p>
  <p>
    <b>"Osmund reads the air, and not your mind. "</b>
    "It takes every scent that reaches {threshold} at the tip of its trunk as one phrase from you, even if some are old or are its own answers. A thin line shows where each scent is that strong."
  </p>
  <p>
    <b>"Manage the room. "</b>
    "From close by, slow scents arrive along with quick ones. An open window tugs at every cloud and thins it, including your next remark."
  </p>
  <p>
    <b>"Get your points across before the candle goes out. "</b>
    "Osmund only agrees to the last one if it trusts you enough, and shows you out if its trust reaches 0."
  </p>
  <p>
    <b>"Some things keep overnight. "</b>
    "If a real visit ends with any “not” in the room, “Call again tomorrow” begins the errand afresh with those clouds still hanging where you left them."
  </p>
}

view GoingOver() {
  <h3>"Going over a visit"</h3>
  <p>
    <b>"Look back. "</b>
    "Each turn in the transcripts has “Look back”, which shows the room and the gauges as they were after it. “Earlier” and “Later” step between the opening and the last turn."
  </p>
  <p>
    <b>"Rehearse what you should have said. "</b>
    "Wherever you could still have moved, “Rehearse from here” lets you play on in your imagination, with the candle that was left. Osmund behaves just as it really would, but you earn no seals and tick no phrases. “Stop rehearsing” returns to the real transcripts, and an errand's card or “Try again” begins a real visit."
  </p>
  <p>
    <b>"A rehearsal has three aids. "</b>
    "“Take back” undoes a turn, even the one that ended it. The forecast gives Osmund's next sniff and its change in trust, for the bottles in your hand, or for waiting if you hold none. “Hint” looks two moves ahead, and names a move toward your next point, or else one for trust."
  </p>
  <p>
    <b>"Then do it for real. "</b>
    "Once Osmund agrees in a rehearsal, “Try it for real” begins the errand with those moves as your crib. “Follow my crib” makes the next one, or you can make it by hand. Any other move discards the crib. The visit earns seals as usual."
  </p>
}
