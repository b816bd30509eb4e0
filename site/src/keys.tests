import test_tabs { BrowserTab, css, wait }
import ./playing { open_game }

with test_tabs

test "an errand can be done from the keyboard" {
  tab = open_game()
  for key in ["1", "2", "u", "1", "3", "u", "w", "2", "u"] { tab.press(key) }
  wait(4s)
  expect tab.texts(css("dialog h2")) == ["An understanding"]
}

test "the keys walk and swing the windows" {
  tab = open_game()
  var deeds = List<Text>()
  for key in ["right", "left", "shift+up", "l", "r"] {
    tab.press(key)
    deeds += tab.texts(css(".meant .quote"))
  }

  expect deeds == [
    "stepped closer.",
    "stepped back.",
    "stepped aside.",
    "opened the left window.",
    "opened the right window.",
  ]
}

test "no turn is lost to a held key, an empty hand or a key pressed over the help" {
  tab = open_game()
  tab.key_down("w")
  tab.key_repeat("w")
  tab.key_up("w")
  tab.press("u")
  tab.click("How to play")
  tab.press("w")
  tab.press("escape")
  expect tab.texts(css(".turns-left")) == ["13 turns left"]
}

test "the keys can't pick up a fourth bottle" {
  tab = open_game()
  for key in ["1", "2", "3", "4"] { tab.press(key) }
  expect tab.texts(css(".meaning .quote")) == ["“Let's trade.”"]
}

// Presses Tab until that button has the focus, and then Enter.
fn tab_to(tab: BrowserTab, label: Str, within: Int) {
  for _ in 0..within {
    tab.press("tab")
    if tab.count(css("button:focus")) == 1 and tab.name_of(css("button:focus")) == label { break }
  }

  expect tab.name_of(css("button:focus")) == label
  tab.press("enter")
}

test "a visit can be looked back at, rehearsed and done for real by keys alone" {
  set_time_limit(120s)
  tab = open_game()
  for key in "124u".chars { tab.press("{key}") }
  wait(4s)
  tab_to(tab, "Look back at turn 1", 2)
  tab.press("left")
  tab_to(tab, "Rehearse from here", 3)

  // The keys still work once the button that has the focus is off.
  tab.press("w")
  tab_to(tab, "Take back", 12)
  expect tab.is_disabled("Take back")
  for key in "h12u13uw2u".chars { tab.press("{key}") }
  wait(4s)
  tab_to(tab, "Try it for real", 10)
  for _ in 0..4 { tab.press("c") }
  wait(4s)
  expect tab.texts(css("dialog .earned")) == ["Earned: Agreed", "Earned: Within 5 turns"]
}
