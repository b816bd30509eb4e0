import test_tabs { css, role, wait }
import ../playing { borrow_sugar, choose_errand, open_game, say, take_turn }

with test_tabs

test "a visit ends with what the guest meant beside what the host smelled" {
  tab = open_game()
  borrow_sugar(tab)
  expect tab.texts(css("dialog h2")) == ["An understanding"]
  expect tab.texts(css(".guest .said"))
    == ["“We are friends.” you me", "“A gift for you.” you gift", "I waited.", "“It's me.” me"]
  expect tab.texts(css(".host .said")) == [
    "Osmund smelled “We are friends.” you me",
    "Osmund smelled “Let's trade.” you me gift",
    "Osmund smelled “A gift for you.” you gift",
    "Osmund smelled “A gift for me, please.” me gift",
  ]
  expect tab.texts(css(".reply")) == [
    "I answered “We are friends.” Point taken. Trust +2.",
    "I answered “Ooh, a present!” Trust +1.",
    "I answered “It's me.” Point taken. Trust +2.",
    "I answered “A gift for you.” Point taken.",
  ]
  expect tab.texts(css(".host.garbled .turn")) == ["2", "4"]
  expect tab.texts(css(".seal"))
    == ["Earned: Agreed", "Earned: Within 5 turns", "Not earned: With full trust"]
}

test "an agreement leads on to the next errand, in clean air" {
  tab = open_game()
  borrow_sugar(tab)
  tab.click(css("dialog .primary"))
  expect tab.texts(css("h2")) == ["The Trampled Mushrooms"]
  expect tab.texts(css(".turns-left")) == ["18 turns left"]
  expect tab.texts(css(".levels .number")) == ["0", "0", "0", "0", "0"]
}

test "a guest who's thrown out can reread the transcripts, and try again" {
  tab = open_game()
  say(tab, "you me danger")
  wait(2s)
  expect tab.texts(css("dialog h2")) == ["Shown the door"]
  tab.press("escape")
  expect tab.texts(css(".tray button")) == ["Read the transcripts", "Try again"]
  tab.click("Read the transcripts")
  tab.click(css("dialog .primary"))
  expect tab.texts(css(".standing")) == ["Trust 3 needs 6 to agree"]
}

test "transcripts that trying again brought up early don't come up in the new visit" {
  tab = open_game()
  say(tab, "you me danger")
  tab.click("Try again")
  tab.click(css("dialog .primary"))
  say(tab, "you me danger")
  wait(1s)
  expect tab.count(css("dialog")) == 0
  wait(1s)
  expect tab.count(css("dialog")) == 1
}

test "saying goodbye while the air drifts keeps that last turn" {
  tab = open_game()
  expect tab.is_disabled("Say goodbye")
  tab.click(role(:button, "gift"))
  tab.click("Uncork")
  tab.click("Say goodbye")
  expect tab.texts(css(".epilogue"))
    == ["Osmund will remember your parting words: “Ooh, a present!”"]
  tab.click("Copy both")
  expect tab.is_visible("Copied")
  expect tab.copied()?.contains("1. I smelled “Ooh, a present!” (gift)") == true
}

test "the visit ends when the candle does" {
  tab = open_game()
  for _ in 0..13 { tab.click("Wait") }
  take_turn(tab, "Wait")
  wait(2s)
  expect tab.texts(css("dialog h2")) == ["The candle has gone out"]
  expect tab.count(css(".transcripts li")) == 14
}

test "transcripts that were opened early and closed stay closed" {
  tab = open_game()
  say(tab, "you me danger")
  tab.click("Read the transcripts")
  tab.click("Look at the room")
  wait(3s)
  expect tab.count(css("dialog")) == 0
}

test "the transcripts still come if the phrasebook was open as the visit ended" {
  tab = open_game()
  say(tab, "you me danger")
  tab.click("Phrasebook")
  wait(3s)
  tab.click("Close")
  expect tab.texts(css("dialog h2")) == ["Shown the door"]
}

// "Try again" comes up about where "Close" was.
test "a double click on another sheet's Close doesn't go through to the transcripts" {
  tab = open_game()
  tab.resize(1280, 480)
  say(tab, "you me danger")
  tab.click("Phrasebook")
  wait(3s)
  tab.double_click("Close")
  expect tab.texts(css("dialog h2")) == ["Shown the door"]
}

test "the transcripts can be read on a phone that's held sideways" {
  tab = open_game()
  borrow_sugar(tab)
  tab.resize(568, 270)
  room = tab.bounding_box(css(".transcripts")).height - tab.bounding_box(css(".titles")).height
  expect room >= tab.bounding_box(css(".transcripts ol > li:first-child")).height
}

test "a stray answer is “its own” in the captions, and “my own” in the transcript" {
  tab = open_game()
  choose_errand(tab, "A Social Call")
  say(tab, "me gift")
  take_turn(tab, "Wait")
  expect tab.texts(css(".captions .slips li")).has("not came from its own answer on turn 1")
  tab.click("Say goodbye")
  expect tab.texts(css(".host .slips li")).has("not came from my own answer on turn 1")
  expect not tab.has_text(css("dialog"), "seal") and tab.count(css(".seal")) == 0
}

test "a visit that earned no seal says so, and doesn't seem to say that you agreed" {
  tab = open_game()
  choose_errand(tab, "Yesterday's Apology")
  tab.click("Wait")
  tab.click("Say goodbye")
  expect tab.texts(css("dialog .seal")) == []
  expect tab.is_visible("No seals this time.")
}
