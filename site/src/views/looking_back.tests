import test_tabs { BrowserTab, css, wait }
import ../playing { choose_errand, color_on_stage, fail_at_jam, look_back, open_game, standing }

with test_tabs

// The turn that's shown, what was smelled on it, the scents that counted, and the trust.
fn moment(tab: BrowserTab) -> List<Text> {
  tab.texts(css(".when .quote")) + tab.texts(css(".smelled .quote, .standing, .levels .strong"))
}

test "looking back steps between the opening and the last turn, and no move can be made" {
  tab = open_game()
  fail_at_jam(tab)
  saved = (tab.stored(:local, "visit"), tab.stored(:session, "own-visit"))
  look_back(tab, 2)
  expect moment(tab)
    == ["turn 2 of 3", "“The gift is poison.”", "Trust 5 needs 7 to agree", "gift 62", "danger 55"]
  expect tab.count(css(".points .done")) == 1
  tab.click("Later")
  expect moment(tab)[..3]
    == ["turn 3 of 3", "“Please don't poison me.”", "Trust 4 needs 7 to agree"]
  expect tab.is_disabled("Later")
  for _ in 0..3 { tab.click("Earlier") }
  expect tab.is_disabled("Earlier") and tab.count(css(".points .done")) == 0
  expect tab.texts(css(".levels .number")) == ["0", "0", "0", "0", "0"]
  for key in ["w", "1", "u", "l", "shift+up"] { tab.press(key) }
  tab.click(css("canvas"))
  wait(2s)
  expect moment(tab) == ["the opening", "Trust 5 needs 7 to agree"]
  expect (tab.stored(:local, "visit"), tab.stored(:session, "own-visit")) == saved
  tab.click("Back to the transcripts")
  expect tab.texts(css("dialog h2")) == ["You take your leave"]
  expect tab.count(css(".line.guest")) == 3
}

test "the arrows step through the turns, and stop at each end" {
  tab = open_game()
  fail_at_jam(tab)
  tab.press_in("Look back at turn 2", "enter")
  expect tab.is_focused(css(".looking-back"))
  var turns = List<Text>()
  for key in ["right", "right", "left", "left", "left", "left", "right"] {
    tab.press(key)
    turns.push(moment(tab)[0])
  }

  expect turns.join(", ")
    == "turn 3 of 3, turn 3 of 3, turn 2 of 3, turn 1 of 3, the opening, the opening, turn 1 of 3"
}

test "the room is painted as it was after that turn" {
  tab = open_game()
  fail_at_jam(tab)
  look_back(tab, 1)
  wait(600ms)

  // The coat is pale, and the rug is dark.
  expect color_on_stage(tab, 560.0, 395.0).g > 150 and color_on_stage(tab, 380.0, 395.0).g < 80
  tab.click("Earlier")
  wait(600ms)
  expect color_on_stage(tab, 560.0, 395.0).g < 80 and color_on_stage(tab, 380.0, 395.0).g > 150
}

test "a reload ends looking back, and so does an errand's card" {
  tab = open_game()
  fail_at_jam(tab)
  look_back(tab, 1)
  tab.reload()
  expect tab.texts(css(".when, .afterward .quote")) == ["You take your leave"]
  tab.click("Read the transcripts")
  look_back(tab, 3)
  choose_errand(tab, "A Cup of Sugar")
  expect standing(tab) == ["14 turns left", "A Cup of Sugar", "Trust 3 needs 6 to agree"]
}

test "the transcripts still lead on to the errand that was picked, after a look back" {
  tab = open_game()
  tab.click("Wait")
  choose_errand(tab, "The Bad Jam")
  look_back(tab, 1)
  tab.press("p")
  tab.press("escape")
  tab.click("Back to the transcripts")
  expect tab.texts(css("dialog .primary")) == ["Next: The Bad Jam"]
}

test "on a phone, looking back brings the room into view, and its buttons follow the gauges" {
  tab = open_game()
  tab.resize(360, 740)
  fail_at_jam(tab)
  look_back(tab, 2)
  wait(1s)
  expect tab.bounding_box(css("canvas")).y >= 0.0 and not tab.overflows_horizontally(css("html"))
  tab.hover(css(".levels"))
  expect tab.bounding_box(css("canvas")).y < 0.0 and tab.bounding_box("Earlier").y >= 0.0
}
