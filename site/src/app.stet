import ./views/briefing { Briefing, Gauges }
import ./views/captions { Captions }
import ./views/room_view { Room }
import ./views/tray { Tray }

view Page() {
  <div class="page dark">
    <header>
      <h1>"Still Hanging " <em>"in the Air"</em></h1>
    </header>
    <main>
      <div class="stage">
        <Room/>
        <Captions/>
      </div>
      <Tray/>
      <aside>
        <Briefing/>
        <Gauges/>
      </aside>
    </main>
  </div>
}
