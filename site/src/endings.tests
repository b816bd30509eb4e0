// Between a real visit's last move and its transcripts, nothing may begin another visit.
import test_tabs { BrowserTab, css, wait }
import ./playing { choose_errand, look_back, open_game, rehearse_from, say, standing, take_turn }
import ./rules/errands { Errand }

with test_tabs

// Stops just after the last sniff.
fn open_after_sugar() -> BrowserTab {
  tab = open_game()
  say(tab, "you me")
  say(tab, "you gift")
  take_turn(tab, "Wait")
  say(tab, "me")
  tab
}

fn heading_and_main_button(tab: BrowserTab) -> List<Text> {
  tab.texts(css("dialog h2, dialog .primary"))
}

test "a card that's picked long after the last move brings up the transcripts, which lead on to it" {
  set_time_limit(120s)
  tab = open_after_sugar()
  tab.click("Errands")
  wait(20s)
  tab.click(css(".errand", showing: "The Bad Jam"))
  expect heading_and_main_button(tab) == ["An understanding", "Next: The Bad Jam"]
  expect tab.count(css(".line.host")) == 4 and tab.count(css("dialog .earned")) == 2
  tab.click(css("dialog .primary"))
  expect standing(tab) == ["20 turns left", "The Bad Jam", "Trust 5 needs 7 to agree"]
}

test "the tray's “Try again” brings up the transcripts first, and then works at once" {
  set_time_limit(120s)
  tab = open_after_sugar()
  tab.click("Try again")
  expect heading_and_main_button(tab) == ["An understanding", "Next: The Trampled Mushrooms"]
  tab.click("Look at the room")
  wait(5s)
  expect tab.count(css("dialog")) == 0
  tab.click("Try again")
  expect standing(tab) == ["14 turns left", "A Cup of Sugar", "Trust 3 needs 6 to agree"]
}

test "a visit's own card brings up its transcripts with their usual buttons" {
  set_time_limit(120s)
  tab = open_game()
  choose_errand(tab, "Yesterday's Apology")
  for _ in 0..3 { say(tab, "you gift") }
  choose_errand(tab, "Yesterday's Apology")
  expect heading_and_main_button(tab) == ["Shown the door", "Try again"]
  tab.click(css("dialog button", text: "Call again tomorrow"))
  expect standing(tab)[1] == "Yesterday's Apology, the next day"
  expect tab.texts(css(".levels li")).last() == "not 205"
}

test "a pick after an agreement lasts through a look back and a rehearsal, but not a closing" {
  set_time_limit(120s)
  tab = open_after_sugar()
  choose_errand(tab, "The Bad Jam")
  look_back(tab, 1)
  tab.click("Back to the transcripts")
  rehearse_from(tab, 1)
  tab.click("Stop rehearsing")
  expect heading_and_main_button(tab) == ["An understanding", "Next: The Bad Jam"]
  tab.press("escape")
  expect tab.texts(css(".tray .primary")) == ["Next: The Trampled Mushrooms"]
}

// The ways for A Cup of Sugar to be played out. `main` is its transcripts' usual main button.
table Finish | keys: Str        | heading: Str              | main: Str {
  agreed     | "125u124ur1u23u" | "An understanding"        | "Next: The Trampled Mushrooms"
  thrown_out | "124u"           | "Shown the door"          | "Try again"
  burnt_out  | "wwwwwwwwwwwwww" | "The candle has gone out" | "Try again"
}

// The tab has to be free to begin a visit.
fn play_out(tab: BrowserTab, finish: Finish) {
  choose_errand(tab, "A Cup of Sugar")
  for key in finish.keys.chars { tab.press("{key}") }
}

fn expect_fresh_visit(tab: BrowserTab) {
  expect tab.count(css("dialog")) == 0 and tab.count(css(".welcome")) == 1
}

test "however a visit ends, a card that's picked at any time since brings up its transcripts" {
  set_time_limit(240s)
  tab = open_game()
  for finish in Finish.all {
    // The air is drifting, the sniff has come, or the transcripts are waiting for the list to
    // close.
    for (i, delay) in [(1, 0s), (2, 2s), (3, 4s)] {
      for errand in [Errand.sugar, Errand.all[i + Int(finish)]] {
        play_out(tab, finish)
        tab.click("Errands")
        wait(delay)
        tab.click(css(".errand", showing: errand.title))
        main = if errand == :sugar { Text(finish.main) } else { "Next: {errand.title}" }
        expect heading_and_main_button(tab) == [Text(finish.heading), main]
        tab.click(css("dialog .primary"))
        expect_fresh_visit(tab)
      }
    }
  }
}

test "however a visit ends, every button in the tray brings up its transcripts, even pressed twice" {
  set_time_limit(240s)
  tab = open_game()
  var pressed = 0
  for finish in Finish.all {
    play_out(tab, finish)
    wait(4s)
    tab.press("escape")
    for name in tab.texts(css(".tray button")) {
      play_out(tab, finish)
      wait(1.5s)
      tab.double_click(css(".tray button", text: name))
      expect heading_and_main_button(tab) == [Text(finish.heading), Text(finish.main)]
      tab.press("escape")
      pressed += 1
    }
  }

  expect pressed == 8
}

test "nothing is held up after a reload or a rehearsal's ending, unless the ending comes later" {
  set_time_limit(120s)
  tab = open_game()
  play_out(tab, :thrown_out)
  tab.reload()
  tab.click("Try again")
  expect_fresh_visit(tab)

  for way in ["Try again", "card"] {
    tab.click("Wait")
    tab.click("Say goodbye")
    rehearse_from(tab, 0)
    say(tab, "you me danger")
    if way == "card" { choose_errand(tab, "A Cup of Sugar") } else { tab.click(way) }
    expect_fresh_visit(tab)
  }

  tab.click("Step closer")
  tab.reload()
  say(tab, "you me danger")
  tab.click("Try again")
  expect heading_and_main_button(tab) == ["Shown the door", "Try again"]
}
