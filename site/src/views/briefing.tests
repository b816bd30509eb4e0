import test_tabs { css, role, wait }
import ../playing { open_game, say, take_turn }

with test_tabs

test "a point is ticked off once it's smelled, and not when it's only meant" {
  tab = open_game()
  expect tab.texts(css("[aria-current=step] .task")) == ["Say hello"]
  say(tab, "you me")
  say(tab, "you gift")
  expect tab.texts(css(".done .task")) == ["Say hello"]
  expect tab.texts(css("[aria-current=step] .phrase")) == ["“A gift for you.” you gift"]
}

test "the levels are those of the latest sniff, and leave out the answer that followed it" {
  tab = open_game()
  say(tab, "you me")
  expect tab.texts(css(".levels li")) == ["you 40", "me 52", "gift 0", "danger 0", "not 0"]

  // The host has come 24 closer, so "me" has 27 × (1 − 24² / 200²). Its own is out of reach.
  take_turn(tab, "Wait")
  expect tab.texts(css(".levels .strong")) == ["me 26"]
}

test "trust changes at the sniff" {
  tab = open_game()
  tab.click(role(:button, "danger"))
  tab.click("Uncork")
  expect tab.texts(css(".standing")) == ["Trust 3 needs 6 to agree"]
  wait(1.5s)
  expect tab.texts(css(".standing")) == ["Trust 2 needs 6 to agree"]
  expect tab.count(css(".trust .filled")) == 2
}

test "a level's bar is as long as its number" {
  tab = open_game()
  tab.set_reduced_motion(true)
  say(tab, "me")
  wait(1s)
  track = tab.bounding_box(css(".scent-me .track"))
  expect (tab.bounding_box(css(".scent-me .track span")).width / track.width).is_near(0.52, 0.01)
}
