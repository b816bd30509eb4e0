// What holds for every sheet that opens in front of the room.
import test_tabs { BrowserTab, css, wait }
import ./game { Sheet }
import ./playing { borrow_sugar, choose_errand, open_game, rehearse_from, say }
import ./reading { expect_page_to_tell, expect_transcripts }
import ./rules/errands { Errand }
import ./rules/model { Game }
import ./rules/scents { Mix }

with test_tabs

table button_for(sheet: Sheet) -> Str {
  :transcripts => "Say goodbye"
  :errands     => "Errands"
  :phrasebook  => "Phrasebook"
  :help        => "How to play"
}

test "a sheet opens with nothing ready to be pressed, so a stray key loses no visit" {
  set_time_limit(120s)
  for sheet in Sheet.all {
    tab = open_game(browser: sheet.name)
    choose_errand(tab, "The Bad Jam")
    say(tab, "gift danger")
    tab.press_in(button_for(sheet), "enter")
    saved = tab.stored(:local, "visit")
    for key in ["enter", "space"] {
      tab.press(key)
      expect tab.stored(:local, "visit") == saved
      expect tab.count(css("dialog")) == 1
    }

    tab.close()
  }
}

test "a visit ends with its transcripts just once, whatever is read meanwhile and whenever" {
  set_time_limit(180s)
  tab = open_game()
  for sheet in Sheet.all.filter(sheet => sheet != :transcripts) {
    // The sniff comes 1.4 seconds after the last move, and the transcripts are due 2 seconds later.
    for (opened_after, read_for) in [(0s, 1s), (0s, 5s), (2s, 5s)] {
      choose_errand(tab, "A Cup of Sugar")
      for key in ["1", "2", "4", "u"] { tab.press(key) }
      wait(opened_after)
      tab.click(button_for(sheet))
      wait(read_for)
      expect tab.attribute(css("dialog"), "aria-label") == button_for(sheet)
      tab.press("escape")
      wait(3s)
      expect tab.texts(css("dialog h2:focus")) == ["Shown the door"]
      tab.press("escape")
      wait(3s)
      expect tab.count(css("dialog")) == 0
    }
  }
}

// What's between a sheet's heading and its buttons is the part that there is to read.
fn expect_room_to_read(tab: BrowserTab) {
  for width in [320, 568, 844, 1280] {
    for height in [256, 340, 480, 568, 640, 641, 740] {
      tab.resize(width, height)
      expect tab.bounding_box(css("dialog > :nth-child(2)")).height >= F64(height) / 3.0
      expect not tab.overflows_horizontally(css("dialog"))

      // This scrolls to the button, and fails if it can't be reached.
      tab.hover(css("dialog > footer > button:last-child"))
    }
  }
}

test "on any screen, a sheet has a third of the height to be read in, and its buttons in reach" {
  set_time_limit(180s)
  tab = open_game()
  for sheet in Sheet.all {
    // An agreement has the longest heading, and the most buttons.
    if sheet == :transcripts { borrow_sugar(tab) } else { tab.click(button_for(sheet)) }
    expect_room_to_read(tab)
    tab.press("escape")
  }
}

test "a rehearsal's transcripts have room to be read too, with their extra buttons" {
  set_time_limit(120s)
  tab = open_game()
  tab.click("Wait")
  tab.click("Say goodbye")
  rehearse_from(tab, 0)
  borrow_sugar(tab)
  expect tab.count(css("dialog > footer > button")) == 5
  expect_room_to_read(tab)
}

test "an agreement that leaves some “not” has room for calling again, in the tray too" {
  set_time_limit(120s)
  tab = open_game()
  for key in "125u124ur1u23u".chars { tab.press("{key}") }
  wait(4s)
  onward: List<Text> = ["Try again", "Call again tomorrow", "Next: The Trampled Mushrooms"]
  expect tab.texts(css("dialog > footer > button"))[2..] == onward
  expect_room_to_read(tab)
  tab.press("escape")
  expect tab.texts(css(".tray button"))[1..] == onward
  for (width, height) in [(320, 568), (360, 740), (568, 320)] {
    tab.resize(width, height)
    expect not tab.overflows_horizontally(css("html, .tray, .tray button"))
    tab.hover("Call again tomorrow")
  }
}

// How far a visit has got as the list of errands is opened.
table Stage    | keys: Str | is_under_way: Bool {
  unbegun      | ""        | false
  drifting     | "12u"     | true
  sniffed      | "12u"     | true
  resumed      | "12u"     | true
  about_to_end | "124u"    | false
  left         | "12u"     | false
}

// Opens a tab in a browser of its own, and takes A Cup of Sugar to that stage.
fn visit_at(stage: Stage, browser: Str) -> (BrowserTab, Game) {
  tab = open_game(browser: browser)
  var played = Game(:sugar)
  for key in stage.keys.chars { tab.press("{key}") }
  if stage != :unbegun {
    expect played.play(:say(Mix { you: true, me: true, danger: stage == :about_to_end }))
  }

  match stage {
    :sniffed => wait(1.5s)
    :resumed => tab.reload()
    :left => {
      tab.click("Say goodbye")
      tab.press("escape")
    }
    else => {}
  }

  (tab, played)
}

test "no card drops a visit that has a turn without its transcripts" {
  set_time_limit(240s)
  for stage in Stage.all {
    for errand in [Errand.sugar, Errand.all[1 + Int(stage)]] {
      (tab, played) = visit_at(stage, "{stage.name} {errand.name}")
      choose_errand(tab, errand.title)
      if stage.is_under_way and errand != :sugar {
        expect_transcripts(tab, Game { ..played, has_left: true })
        expect tab.texts(css("dialog .primary")) == ["Next: {errand.title}"]
        tab.click(css("dialog .primary"))
      } else if stage == :about_to_end {
        expect_transcripts(tab, played)
        tab.click(css("dialog .primary"))
      }

      wait(4s)
      now = if stage.is_under_way and errand == :sugar { played } else { Game(errand) }
      expect tab.count(css("dialog")) == 0
      expect tab.texts(css(".briefing h2")) == [Text(errand.title)]
      expect_page_to_tell(tab, now, now)
      tab.close()
    }
  }
}
