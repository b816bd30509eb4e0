import icons { Icon }
import ./game
import ./views/briefing { Briefing, Gauges }
import ./views/captions { Captions }
import ./views/farewell { Farewell }
import ./views/room_view { Room }
import ./views/tray { Tray }

view Page() {
  <div class="page dark">
    <header>
      <h1>"Still Hanging " <em>"in the Air"</em></h1>
    </header>
    <main>
      <div class="stage">
        <Room/>
        <Captions/>
      </div>
      <Tray/>
      <aside>
        <Briefing/>
        <Gauges/>
        <button class="ghost" disabled={not game.can_leave} on.click={game.leave()}>
          <Icon name={icons.door_open}/>
          "Say goodbye"
        </button>
      </aside>
    </main>
    if game.sheet == :transcripts and game.told.ending() is some(ending) {
      <Farewell visit={game.told} ending={ending}/>
    }
  </div>
}
