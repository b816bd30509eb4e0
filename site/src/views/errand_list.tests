import test_tabs { BrowserTab, css, role, wait }
import ../playing { borrow_sugar, choose_errand, open_game, say, standing, switch_errand }
import ../rules/errands { Errand }

with test_tabs

test "the list shows the seals that were earned, even after a reload" {
  tab = open_game()
  borrow_sugar(tab)
  tab.reload()
  tab.click("Errands")
  expect tab.count(css(".errand")) == 7 and tab.count(css(".earned")) == 2
  expect tab.texts(css(".errand-sugar .earned")) == ["Earned: Agreed", "Earned: Within 5 turns"]
}

test "choosing an errand while the air drifts starts it cleanly, with empty hands" {
  tab = open_game()
  tab.click(role(:button, "not"))
  tab.click("Wait")
  switch_errand(tab, "The Lost Bottle")
  wait(2s)
  expect tab.texts(css(".turns-left")) == ["18 turns left"]
  expect tab.is_disabled(role(:button, "not")) and tab.is_disabled("Uncork")
  expect tab.count(css(".smelled")) == 0
}

test "yesterday's apology is at the nose from the start, and spoils an offer" {
  tab = open_game()
  choose_errand(tab, "Yesterday's Apology")
  expect tab.texts(css(".levels .strong .chip")) == ["not"]
  say(tab, "you gift")
  expect tab.texts(css(".smelled")) == ["Osmund smelled “No gift for you.” you gift not"]
  expect tab.texts(css(".slips li")) == ["not lingered from yesterday"]
}

test "a space that's pressed over the list keeps the visit in progress" {
  tab = open_game()
  choose_errand(tab, "The Bad Jam")
  say(tab, "gift danger")
  tab.click("Errands")
  tab.press("space")
  expect tab.texts(css(".briefing h2")) == ["The Bad Jam"]
  expect tab.texts(css(".turns-left")) == ["19 turns left"]
}

fn open_after_two_remarks() -> BrowserTab {
  tab = open_game()
  say(tab, "you me")
  say(tab, "you gift")
  tab
}

test "the card of the visit that's under way just closes the list" {
  tab = open_after_two_remarks()
  choose_errand(tab, "A Cup of Sugar")
  expect tab.count(css("dialog")) == 0
  expect standing(tab) == ["12 turns left", "A Cup of Sugar", "Trust 6 needs 6 to agree"]
}

test "another card ends the visit with its transcripts, which lead on to that errand" {
  tab = open_after_two_remarks()
  choose_errand(tab, "The Bad Jam")
  expect tab.texts(css("dialog h2")) == ["You take your leave"]
  expect tab.count(css(".line.guest")) == 2 and tab.count(css(".line.host")) == 2
  expect tab.is_visible("No seals this time.")
  expect tab.texts(css("dialog .primary")) == ["Next: The Bad Jam"]
  tab.click(css("dialog .primary"))
  expect standing(tab) == ["20 turns left", "The Bad Jam", "Trust 5 needs 7 to agree"]
  choose_errand(tab, "A Social Call")
  expect tab.count(css("dialog")) == 0
  expect standing(tab) == ["30 turns left", "A Social Call", "Trust 7"]
}

test "the errand that was picked is forgotten if the transcripts are closed or reloaded" {
  set_time_limit(120s)
  for way_out in ["escape", "Look at the room", "reload"] {
    tab = open_game(browser: way_out)
    tab.click("Wait")
    choose_errand(tab, "The Bad Jam")
    match way_out {
      "escape" => tab.press(way_out)
      "reload" => tab.reload()
      else => tab.click(way_out)
    }

    wait(4s)
    expect tab.count(css("dialog")) == 0
    expect tab.texts(css(".tray button")) == ["Read the transcripts", "Try again"]
    tab.click("Read the transcripts")
    expect tab.texts(css("dialog h2, dialog .primary")) == ["You take your leave", "Try again"]
    tab.close()
  }
}

test "the list warns what a card will do, but only while a visit is under way" {
  tab = open_game()
  var warnings = List<Text>()
  for button in ["Wait", "Say goodbye", "Read the transcripts"] {
    tab.click("Errands")
    warnings.push(tab.texts(css("dialog header p")).join(" "))
    tab.press("escape")
    tab.click(button)
    tab.press("escape")
  }

  expect warnings == [
    "",
    "Choose A Cup of Sugar to carry on with your visit. Choosing another says goodbye, and shows the transcripts first.",
    "",
  ]
}

test "pressing a card twice doesn't skip the transcripts" {
  set_time_limit(120s)
  tab = open_game()
  for errand in Errand.all.reversed() {
    card = css(".errand", showing: errand.title)
    tab.click("Wait")
    tab.click("Errands")
    if errand == :jam {
      tab.press_in(card, "enter")
      tab.press("enter")
    } else {
      tab.double_click(card)
    }

    expect tab.texts(css("dialog h2")) == ["You take your leave"]
    tab.click(css("dialog .primary", text: "Next: {errand.title}"))
  }
}
