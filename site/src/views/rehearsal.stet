// The parts of the page that only a rehearsal has.
import icons { Icon }
import ../game

pub view RehearsalBadge() {
  <p class="rehearsal"><Icon name={icons.cloud}/>"Rehearsal"</p>
}

pub view StopRehearsing() {
  <button class="ghost" on.click={game.stop_rehearsing()}>"Stop rehearsing"</button>
}

pub view TakeBack() {
  <button disabled={not game.can_take_back} on.click={game.take_back()}>
    <Icon name={icons.undo_2}/>
    "Take back"
  </button>
}

pub view Aids() {
  <div class="aids">
    <TakeBack/>
  </div>
}
