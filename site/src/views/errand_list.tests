import test_tabs { css, role, wait }
import ../playing { borrow_sugar, choose_errand, open_game, say }

with test_tabs

test "the list shows the seals that were earned, even after a reload" {
  tab = open_game()
  borrow_sugar(tab)
  tab.reload()
  tab.click("Errands")
  expect tab.count(css(".errand")) == 7 and tab.count(css(".earned")) == 2
  expect tab.texts(css(".errand-sugar .earned")) == ["Earned: Agreed", "Earned: Within 5 turns"]
}

test "choosing an errand while the air drifts starts it cleanly, with empty hands" {
  tab = open_game()
  tab.click(role(:button, "not"))
  tab.click("Wait")
  choose_errand(tab, "The Lost Bottle")
  wait(2s)
  expect tab.texts(css(".turns-left")) == ["18 turns left"]
  expect tab.is_disabled(role(:button, "not")) and tab.is_disabled("Uncork")
  expect tab.count(css(".smelled")) == 0
}

test "yesterday's apology is at the nose from the start, and spoils an offer" {
  tab = open_game()
  choose_errand(tab, "Yesterday's Apology")
  expect tab.texts(css(".levels .strong .chip")) == ["not"]
  say(tab, "you gift")
  expect tab.texts(css(".smelled")) == ["Osmund smelled “No gift for you.” you gift not"]
  expect tab.texts(css(".slips li")) == ["not lingered from yesterday"]
}

test "a space that's pressed over the list keeps the visit in progress" {
  tab = open_game()
  choose_errand(tab, "The Bad Jam")
  say(tab, "gift danger")
  tab.click("Errands")
  tab.press("space")
  expect tab.texts(css(".briefing h2")) == ["The Bad Jam"]
  expect tab.texts(css(".turns-left")) == ["19 turns left"]
}
