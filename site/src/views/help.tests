import test_tabs { css }
import ../playing { open_game }

test "the help explains calling again and going over a visit, and lists its keys at any time"
    with test_tabs {
  tab = open_game()
  tab.click("How to play")
  for name in [
    "Look back", "Rehearse from here", "Stop rehearsing", "Take back", "forecast", "Hint",
    "Try it for real", "Follow my crib", "Call again tomorrow",
  ] {
    expect tab.has_text(css(".help > :first-child"), name)
  }

  expect tab.texts(css(".keys h3 + dl dt"))
    == ["Earlier", "Later", "Take back", "Hint", "Follow my crib"]
}
