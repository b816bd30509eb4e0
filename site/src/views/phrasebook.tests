import test_tabs { css }
import ../playing { open_game, say }
import ../rules/lexicon { entries, look_up }

with test_tabs

test "the phrasebook gives a set's meaning, effect and answer, and ticks what was smelled" {
  tab = open_game()
  say(tab, "you me")
  say(tab, "you gift")
  tab.click("Phrasebook")
  expect tab.texts(css(".collected")) == ["Osmund has smelled 2 of 31."]
  expect tab.count(css("tbody tr")) == 31
  tab.type("Search the phrases", "trade")
  expect tab.texts(css("tbody tr")) == ["you me gift “Let's trade.” +1 “Ooh, a present!” Yes"]
  tab.type("Search the phrases", "A gift for you")
  expect tab.texts(css("tbody tr")).first() == "you gift “A gift for you.” +2 “We are friends.”"
}

test "the phrasebook lists the whole language" {
  tab = open_game()
  tab.click("Phrasebook")
  rows = entries.filter(entry => entry.scents != "").map(entry => {
    trust = if entry.trust > 0 { "+{entry.trust}" } else { "{entry.trust}".replace("-", "−") }
    "{entry.scents} “{entry.words}” {trust} “{look_up(entry.answer).words}”"
  })

  expect tab.texts(css("tbody tr")).sorted() == rows.sorted()
}
