import icons { Icon }
import ./game
import ./views/briefing { Briefing, Gauges }
import ./views/captions { Captions }
import ./views/errand_list { ErrandList }
import ./views/farewell { Farewell }
import ./views/phrasebook { Phrasebook }
import ./views/room_view { Room }
import ./views/tray { Tray }

view Page() {
  <div class="page dark">
    <header>
      <h1>"Still Hanging " <em>"in the Air"</em></h1>
      <button class="ghost" on.click={game.open_sheet(:errands)}>
        <Icon name={icons.scroll_text}/>
        <span>"Errands"</span>
      </button>
      <button class="ghost" on.click={game.open_sheet(:phrasebook)}>
        <Icon name={icons.book_open}/>
        <span>"Phrasebook"</span>
      </button>
    </header>
    <main>
      <div class="stage">
        <Room/>
        <Captions/>
      </div>
      <Tray/>
      <aside>
        <Briefing/>
        <Gauges/>
        <button class="ghost" disabled={not game.can_leave} on.click={game.leave()}>
          <Icon name={icons.door_open}/>
          "Say goodbye"
        </button>
      </aside>
    </main>
    if game.sheet is some(sheet) { <OpenSheet sheet={sheet}/> }
  </div>
}

view OpenSheet(sheet: game.Sheet) {
  match sheet {
    :transcripts => if game.told.ending() is some(ending) {
      <Farewell visit={game.told} ending={ending}/>
    }
    :errands => <ErrandList/>
    :phrasebook => <Phrasebook/>
  }
}
