// What holds for every sheet that opens in front of the room.
import test_tabs { css }
import ./game { Sheet }
import ./playing { choose_errand, open_game, say }

with test_tabs

table button_for(sheet: Sheet) -> Str {
  :transcripts => "Say goodbye"
  :errands     => "Errands"
  :phrasebook  => "Phrasebook"
  :help        => "How to play"
}

test "a sheet opens with nothing ready to be pressed, so a stray key loses no visit" {
  set_time_limit(120s)
  tab = open_game()
  for sheet in Sheet.all {
    choose_errand(tab, "The Bad Jam")
    say(tab, "gift danger")
    tab.press_in(button_for(sheet), "enter")
    saved = tab.stored(:local, "visit")
    for key in ["enter", "space"] {
      tab.press(key)
      expect tab.stored(:local, "visit") == saved
      expect tab.count(css("dialog")) == 1
    }

    tab.press("escape")
  }
}
