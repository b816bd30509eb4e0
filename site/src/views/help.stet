// How to play.
import widgets/dialog
import widgets/shortcuts
import ../game
import ../keys
import ../rules/air { threshold }
import ../rules/scents { Mix }
import ../rules/visit { most_bottles }
import ./words { Saying }

pub view Help() {
  <dialog.Dialog class="folio" aria-label="How to play" on.close={game.close_sheet()}>
    <h2 tabindex="-1" autofocus>"How to be understood"</h2>
    <div class="help">
      <div>
        <Example/>
        <Rules/>
      </div>
      <shortcuts.Sheet commands={keys.commands} class="keys"/>
    </div>
    <footer><button on.click={game.close_sheet()}>"Close"</button></footer>
  </dialog.Dialog>
}

view Example() {
  <dl class="example">
    <dt>"You apologize"</dt>
    <dd><Saying mix={Mix.of([:me, :danger, :denial])}/></dd>
    <dt>"Later, you offer"</dt>
    <dd><Saying mix={Mix.of([:you, :gift])}/></dd>
    <dt>"Osmund smells"</dt>
    <dd><Saying mix={Mix.of([:you, :gift, :denial])}/></dd>
  </dl>
}

view Rules() {
  <p>
    <b>"Do one thing each turn. "</b>
    "Uncork up to {most_bottles} bottles, wait, walk or swing a window. You can click the rug and the windows too. Then the air drifts, and Osmund sniffs it."
  </p>
  <p>
    <b>"Osmund reads the air, and not your mind. "</b>
    "It takes every scent that reaches {threshold} at the tip of its trunk as one phrase from you, even if some are old or are its own answers. A thin line shows where each scent is that strong."
  </p>
  <p>
    <b>"Manage the room. "</b>
    "From close by, slow scents arrive along with quick ones. An open window tugs at every cloud and thins it, including your next remark."
  </p>
  <p>
    <b>"Get your points across before the candle goes out. "</b>
    "Osmund only agrees to the last one if it trusts you enough, and shows you out if its trust reaches 0."
  </p>
}
