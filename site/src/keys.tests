import test_tabs { css, wait }
import ./playing { open_game }

with test_tabs

test "an errand can be done from the keyboard" {
  tab = open_game()
  for key in ["1", "2", "u", "1", "3", "u", "w", "2", "u"] { tab.press(key) }
  wait(4s)
  expect tab.texts(css("dialog h2")) == ["An understanding"]
}

test "the keys walk and swing the windows" {
  tab = open_game()
  var deeds = List<Text>()
  for key in ["right", "left", "shift+up", "l", "r"] {
    tab.press(key)
    deeds += tab.texts(css(".meant .quote"))
  }

  expect deeds == [
    "stepped closer.",
    "stepped back.",
    "stepped aside.",
    "opened the left window.",
    "opened the right window.",
  ]
}

test "no turn is lost to a held key, an empty hand or a key pressed over the help" {
  tab = open_game()
  tab.key_down("w")
  tab.key_repeat("w")
  tab.key_up("w")
  tab.press("u")
  tab.click("How to play")
  tab.press("w")
  tab.press("escape")
  expect tab.texts(css(".turns-left")) == ["13 turns left"]
}

test "the keys can't pick up a fourth bottle" {
  tab = open_game()
  for key in ["1", "2", "3", "4"] { tab.press(key) }
  expect tab.texts(css(".meaning .quote")) == ["“Let's trade.”"]
}
