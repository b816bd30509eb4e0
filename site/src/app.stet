import icons { Icon }
import ./game
import ./keys
import ./loudspeaker { Loudspeaker, WebAudio }
import ./sound
import ./views/briefing { Briefing, Gauges }
import ./views/captions { Captions }
import ./views/errand_list { ErrandList }
import ./views/farewell { Farewell }
import ./views/help { Help }
import ./views/phrasebook { Phrasebook }
import ./views/rehearsal { RehearsalBadge, StopRehearsing }
import ./views/room_view { Room }
import ./views/tray { Tray }

with Loudspeaker = WebAudio {}

view Page() {
  live is_looking_back = game.recalled is not none

  // On a phone, a look back or a rehearsal may be begun from far below the room.
  task show_room {
    run while @is_looking_back or game.is_rehearsing
    restart on @is_looking_back

    Window.scroll_to("top")
  }

  // So may a visit. One that's only resumed stays where the browser puts it.
  task show_new_visit {
    run while game.visits_begun > 0
    restart on game.visits_begun

    Window.scroll_to("top")
  }

  <div
    id="top"
    class="page dark"
    class.aided={game.is_rehearsing or game.next_in_crib is not none}
    on.keydown={keys.press(event)}
  >
    <header>
      <h1>"Still Hanging " <em>"in the Air"</em></h1>
      <SheetButton sheet={:errands} label="Errands"><Icon name={icons.scroll_text}/></SheetButton>
      <SheetButton sheet={:phrasebook} label="Phrasebook">
        <Icon name={icons.book_open}/>
      </SheetButton>
      <SheetButton sheet={:help} label="How to play">
        <Icon name={icons.circle_question_mark}/>
      </SheetButton>
      <button
        class="ghost icon sound"
        aria-label="Sound"
        aria-pressed={sound.is_on}
        on.click={sound.toggle()}
      >
        <Icon name={if sound.is_on { icons.volume_2 } else { icons.volume_x }}/>
      </button>
    </header>
    <main>
      <div class="stage">
        <Room/>
        if game.is_rehearsing { <RehearsalBadge/> }
        <Captions/>
      </div>
      <Tray/>
      <aside>
        <Briefing/>
        <Gauges/>
        if game.is_rehearsing {
          <StopRehearsing/>
        } else {
          <button class="ghost" disabled={not game.is_under_way} on.click={game.leave()}>
            <Icon name={icons.door_open}/>
            "Say goodbye"
          </button>
        }
      </aside>
    </main>
    if game.sheet is some(sheet) { <OpenSheet sheet={sheet}/> }
  </div>
}

view SheetButton(sheet: game.Sheet, label: Str, children: view()) {
  <button class="ghost" aria-label={label} on.click={game.open_sheet(sheet)}>
    children()
    <span class="wide-only">{label}</span>
  </button>
}

view OpenSheet(sheet: game.Sheet) {
  match sheet {
    :transcripts => if game.told.ending() is some(ending) {
      <Farewell visit={game.told} ending={ending} key={game.is_rehearsing}/>
    }
    :errands => <ErrandList/>
    :phrasebook => <Phrasebook/>
    :help => <Help/>
  }
}

// Only saving a visit and switching the sound write to storage, so no other handler can wipe the
// diary.
claim never uses Storage.set except [game.save, game.keep_in_tab, sound.toggle]

// Every sound goes through the one function that asks whether Sound is on.
claim never uses Loudspeaker.play except [sound.tone]
