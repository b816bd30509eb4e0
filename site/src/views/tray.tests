import test_tabs { css, role }
import ../playing { choose_errand, open_game, say, take_turn }

with test_tabs

test "the tray says what the bottles in hand mean, in whatever order they were picked" {
  tab = open_game()
  expect tab.is_disabled("Uncork")
  tab.click(role(:button, "gift"))
  tab.click(role(:button, "you"))
  expect tab.texts(css(".meaning")) == ["You mean “A gift for you.”"]
  tab.click(role(:button, "gift"))
  expect tab.texts(css(".meaning")) == ["You mean “You there!”"]
}

test "a fourth bottle can't be picked up until one is put down" {
  tab = open_game()
  for bottle in ["me", "danger", "not"] { tab.click(role(:button, bottle)) }
  expect tab.is_disabled(role(:button, "you"))
  tab.click(role(:button, "me"))
  expect tab.is_enabled(role(:button, "you"))
}

test "uncorking empties the hand, and waiting doesn't" {
  tab = open_game()
  say(tab, "you me")
  expect tab.is_disabled("Uncork")
  tab.click(role(:button, "gift"))
  take_turn(tab, "Wait")
  expect tab.texts(css(".meaning")) == ["You mean “Ooh, a present!”"]
}

test "the guest can't step off the rug" {
  tab = open_game()
  take_turn(tab, "Step closer")
  take_turn(tab, "Step closer")
  expect tab.is_disabled("Step closer") and tab.is_enabled("Step back")
}

test "a window that's open offers to be shut" {
  tab = open_game()
  take_turn(tab, "Open right window")
  expect tab.is_visible("Shut right window") and tab.is_visible("Open left window")
}

test "every kind of move burns a turn" {
  tab = open_game()
  expect tab.texts(css(".turns-left")) == ["14 turns left"]
  say(tab, "you")
  for button in ["Wait", "Step back", "Open left window"] { take_turn(tab, button) }
  expect tab.texts(css(".turns-left")) == ["10 turns left"]
}

test "with an empty hand, the tray gives the next point, or says that trust is short" {
  tab = open_game()
  choose_errand(tab, "The Bad Jam")
  say(tab, "gift danger")
  expect tab.texts(css(".meaning"))
    == ["Pick up to 3 bottles. Osmund needs to smell “It wasn't me.” me not"]
  for button in ["Step closer", "Wait", "Wait"] { take_turn(tab, button) }
  say(tab, "me not")
  expect tab.texts(css(".meaning"))
    == ["Trust is 4, and your last point needs 7. Say something else, kind and new."]
}

test "a kind last point that would be refused isn't advised as a way to win trust" {
  tab = open_game()
  choose_errand(tab, "The Trampled Mushrooms")
  say(tab, "me danger not")
  take_turn(tab, "Step closer")
  for _ in 0..2 { say(tab, "you gift") }
  take_turn(tab, "Open left window")
  say(tab, "you gift")
  advice = tab.texts(css(".meaning"))
  say(tab, "you me")
  expect tab.texts(css(".smelled, .standing"))
    == ["Osmund smelled “We are friends.” you me", "Trust 3 needs 7 to agree"]
  expect advice == ["Trust is 3, and your last point needs 7. Say something else, kind and new."]
  tab.click("Phrasebook")
  expect tab.has_text(css("hgroup"), "but not while Osmund refuses it as your last point")
}
