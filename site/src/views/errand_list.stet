// The list of errands, with the seals that each has earned.
import widgets/dialog
import ../game
import ../rules/errands { Errand }
import ../stories { story }
import ./seal_views { Seals }

pub view ErrandList() {
  <dialog.Dialog class="folio" aria-label="Errands" on.close={game.close_sheet()}>
    <header>
      <h2 tabindex="-1" autofocus>"Reasons to call on Osmund"</h2>
      if game.is_under_way {
        <p class="muted">
          "Choose {game.visit.errand.title} to carry on with your visit. Choosing another says goodbye, and shows the transcripts first."
        </p>
      }
    </header>
    <div class="errands">
      for errand in Errand.all { <ErrandCard errand={errand}/> }
    </div>
    <footer><button on.click={game.close_sheet()}>"Close"</button></footer>
  </dialog.Dialog>
}

view ErrandCard(errand: Errand) {
  <button
    class="plain errand errand-{errand.name}"
    aria-current={errand == game.visit.errand}
    on.click={game.choose(errand)}
  >
    <b>{errand.title}</b>
    <span class="opening">{story(errand).opening}</span>
    if errand != :social_call {
      <Seals errand={errand} earned={game.diary.seals(errand)}/>
    }
  </button>
}
