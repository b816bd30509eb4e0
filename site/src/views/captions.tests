import test_tabs { css, role, wait }
import ../playing { open_game, say, take_turn }

with test_tabs

test "the captions show a remark that arrives as it was meant" {
  tab = open_game()
  say(tab, "you me")
  expect tab.texts(css(".caption")) == [
    "Turn 1: you meant “We are friends.” you me",
    "Osmund smelled “We are friends.” you me",
    "It takes your point (trust +2). “We are friends.” you me",
  ]
  expect tab.count(css(".slips")) == 0
}

test "the captions show a remark that's changed by an old one, and say why" {
  tab = open_game()
  say(tab, "you me")
  say(tab, "danger")
  expect tab.texts(css(".caption")) == [
    "Turn 2: you meant “Danger!” danger",
    "Osmund smelled “I am dangerous.” me danger",
    "It is offended (trust −2). “Not you. Go away.” you not",
  ]
  expect tab.texts(css(".slips li")) == ["me lingered from turn 1"]
}

test "nothing is given away while the air drifts" {
  tab = open_game()
  tab.click("Wait")
  wait(1s)
  expect tab.texts(css(".caption")) == ["Turn 1: you waited."]
  wait(500ms)
  expect tab.texts(css(".caption"))
    == ["Turn 1: you waited.", "Osmund smelled nothing.", "It sips its tea."]
}

test "a move that interrupts the drift still counts, and so does the one that it interrupts" {
  tab = open_game()
  tab.click(role(:button, "me"))
  tab.click("Uncork")
  wait(300ms)
  take_turn(tab, "Wait")
  expect tab.texts(css(".smelled")) == ["Osmund smelled “It's me.” me"]
  expect tab.texts(css(".slips li")) == ["me lingered from turn 1"]
}
