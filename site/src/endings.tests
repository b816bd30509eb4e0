// Between a real visit's last move and its transcripts, nothing may begin another visit.
import test_tabs { BrowserTab, css, wait }
import ./playing { choose_errand, look_back, open_game, rehearse_from, say, standing, take_turn }

with test_tabs

// Stops just after the last sniff.
fn open_after_sugar() -> BrowserTab {
  tab = open_game()
  say(tab, "you me")
  say(tab, "you gift")
  take_turn(tab, "Wait")
  say(tab, "me")
  tab
}

fn heading_and_main_button(tab: BrowserTab) -> List<Text> {
  tab.texts(css("dialog h2, dialog .primary"))
}

test "a card that's picked long after the last move brings up the transcripts, which lead on to it" {
  set_time_limit(120s)
  tab = open_after_sugar()
  tab.click("Errands")
  wait(20s)
  tab.click(css(".errand", showing: "The Bad Jam"))
  expect heading_and_main_button(tab) == ["An understanding", "Next: The Bad Jam"]
  expect tab.count(css(".line.host")) == 4 and tab.count(css("dialog .earned")) == 2
  tab.click(css("dialog .primary"))
  expect standing(tab) == ["20 turns left", "The Bad Jam", "Trust 5 needs 7 to agree"]
}

test "the tray's “Try again” brings up the transcripts first, and then works at once" {
  set_time_limit(120s)
  tab = open_after_sugar()
  tab.click("Try again")
  expect heading_and_main_button(tab) == ["An understanding", "Next: The Trampled Mushrooms"]
  tab.click("Look at the room")
  wait(5s)
  expect tab.count(css("dialog")) == 0
  tab.click("Try again")
  expect standing(tab) == ["14 turns left", "A Cup of Sugar", "Trust 3 needs 6 to agree"]
}

test "a visit's own card brings up its transcripts with their usual buttons" {
  set_time_limit(120s)
  tab = open_game()
  choose_errand(tab, "Yesterday's Apology")
  for _ in 0..3 { say(tab, "you gift") }
  choose_errand(tab, "Yesterday's Apology")
  expect heading_and_main_button(tab) == ["Shown the door", "Try again"]
  tab.click(css("dialog button", text: "Call again tomorrow"))
  expect standing(tab)[1] == "Yesterday's Apology, the next day"
  expect tab.texts(css(".levels li")).last() == "not 205"
}

test "a pick after an agreement lasts through a look back and a rehearsal, but not a closing" {
  set_time_limit(120s)
  tab = open_after_sugar()
  choose_errand(tab, "The Bad Jam")
  look_back(tab, 1)
  tab.click("Back to the transcripts")
  rehearse_from(tab, 1)
  tab.click("Stop rehearsing")
  expect heading_and_main_button(tab) == ["An understanding", "Next: The Bad Jam"]
  tab.press("escape")
  expect tab.texts(css(".tray .primary")) == ["Next: The Trampled Mushrooms"]
}
