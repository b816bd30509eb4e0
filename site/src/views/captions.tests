import test_tabs { css, role, wait }
import ../playing { choose_errand, open_game, say, take_turn }

with test_tabs

test "the captions show a remark that arrives as it was meant" {
  tab = open_game()
  say(tab, "you me")
  expect tab.texts(css(".caption")) == [
    "Turn 1: you meant “We are friends.” you me",
    "Osmund smelled “We are friends.” you me",
    "It takes your point (trust +2). “We are friends.” you me",
  ]
  expect tab.count(css(".slips")) == 0
}

test "the captions show a remark that's changed by an old one, and say why" {
  tab = open_game()
  say(tab, "you me")
  say(tab, "danger")
  expect tab.texts(css(".caption")) == [
    "Turn 2: you meant “Danger!” danger",
    "Osmund smelled “I am dangerous.” me danger",
    "It is offended (trust −2). “Not you. Go away.” you not",
  ]
  expect tab.texts(css(".slips li")) == ["me lingered from turn 1"]
}

test "nothing is given away while the air drifts" {
  tab = open_game()
  tab.click("Wait")
  wait(1s)
  expect tab.texts(css(".caption")) == ["Turn 1: you waited."]
  wait(500ms)
  expect tab.texts(css(".caption"))
    == ["Turn 1: you waited.", "Osmund smelled nothing.", "It sips its tea."]
}

test "a move that interrupts the drift still counts, and so does the one that it interrupts" {
  tab = open_game()
  tab.click(role(:button, "me"))
  tab.click("Uncork")
  wait(300ms)
  take_turn(tab, "Wait")
  expect tab.texts(css(".smelled")) == ["Osmund smelled “It's me.” me"]
  expect tab.texts(css(".slips li")) == ["me lingered from turn 1"]
}

test "a scent that's still on its way hadn't got there, though an older cloud of it has" {
  tab = open_game()
  choose_errand(tab, "Yesterday's Apology")
  take_turn(tab, "Open right window")
  say(tab, "you gift")
  expect tab.texts(css(".slips li")) == ["not lingered from yesterday"]
  say(tab, "gift danger not")
  expect tab.texts(css(".smelled")) == ["Osmund smelled “The gift is poison.” gift danger"]
  expect tab.texts(css(".levels > .scent-denial")) == ["not 17"]
  expect tab.texts(css(".slips li")) == ["not hadn't got there"]
}

test "a scent that gets there, but too weakly to count, arrived too faint" {
  tab = open_game()
  choose_errand(tab, "A Social Call")
  take_turn(tab, "Open left window")
  take_turn(tab, "Open right window")
  say(tab, "you")
  expect tab.texts(css(".smelled")) == ["Osmund smelled nothing."]
  expect tab.texts(css(".levels > .scent-you")) == ["you 13"]
  expect tab.texts(css(".slips li")) == ["you arrived too faint"]
}

test "a slow scent arrives late, and only then lingers, in the captions and the transcript" {
  tab = open_game()
  say(tab, "you me not")
  var notes: List<List<Text>> = [tab.texts(css(".slips li"))]
  for _ in 0..2 {
    take_turn(tab, "Wait")
    notes.push(tab.texts(css(".slips li")))
  }

  expect notes[0] == ["not hadn't got there"]
  expect notes[1] == ["me lingered from turn 1", "not arrived late from turn 1"]
  expect notes[2] == ["not lingered from turn 1"]
  tab.click("Say goodbye")
  for i, captioned in notes {
    expect tab.texts(css(".transcripts ol > li:nth-child({i + 1}) .slips li")) == captioned
  }
}
