import test_tabs { BrowserTab, css, role, wait }
import ../playing {
  choose_errand, fail_at_jam, follow_hint, look_back, open_game, rehearse_from, say, standing,
  take_turn, ticked_phrases,
}
import ../reading { expect_forecast, expect_page_to_tell, expect_transcripts }
import ../rules/model { Game }
import ../rules/scents { Mix }
import ../rules/scripts { modeled }

with test_tabs

fn failed_jam() -> Game {
  Game { ..modeled(:jam, "closer, gift danger, me not"), has_left: true }
}

fn is_rehearsing(tab: BrowserTab) -> Bool { tab.texts(css(".stage .rehearsal")) == ["Rehearsal"] }

fn forecast(tab: BrowserTab) -> Text { tab.texts(css(".forecast")).join(" ") }

fn hint(tab: BrowserTab) -> Text {
  tab.press("h")
  tab.texts(css(".hint")).join(" ")
}

test "a rehearsal can be taken back from its ending to the opening, and the real visit stays" {
  set_time_limit(120s)
  tab = open_game()
  choose_errand(tab, "Yesterday's Apology")
  for _ in 0..3 { say(tab, "you gift") }
  wait(2s)
  look_back(tab, 3)
  expect not tab.is_visible("Rehearse from here")
  tab.click("Earlier")
  tab.click("Rehearse from here")
  expect is_rehearsing(tab) and not tab.is_visible("Say goodbye")
  expect forecast(tab) == "Forecast if you wait: “No gift for you.” you gift not trust −1"
  expect hint(tab) == "For trust: Open right window"
  take_turn(tab, "Wait")
  wait(2s)
  expect tab.texts(css("dialog h2")) == ["Shown the door"]
  expect_transcripts(tab, modeled(:yesterday, "you gift, you gift, wait"), is_rehearsal: true)
  tab.press("escape")
  tab.click("Take back")
  expect standing(tab) == ["16 turns left", "Yesterday's Apology", "Trust 1 needs 7 to agree"]
  for _ in 0..2 { tab.press("z") }
  expect standing(tab) == ["18 turns left", "Yesterday's Apology", "Trust 5 needs 7 to agree"]
  expect tab.is_disabled("Take back")
  tab.click("Stop rehearsing")
  expect_transcripts(tab, modeled(:yesterday, "you gift, you gift, you gift"))
  expect not is_rehearsing(tab)
}

test "a tab keeps its rehearsal through a reload, and a new tab has just the real visit" {
  set_time_limit(120s)
  first = open_game()
  fail_at_jam(first)
  rehearse_from(first, 2)
  first.click("Open left window")
  first.reload()
  expect is_rehearsing(first) and standing(first)[0] == "17 turns left"
  second = open_game()
  expect_page_to_tell(second, failed_jam(), failed_jam())
  expect not is_rehearsing(second)
  choose_errand(second, "A Cup of Sugar")
  first.reload()
  first.click("Wait")
  first.click("Take back")
  first.click("Stop rehearsing")
  expect_transcripts(first, failed_jam())
  first.reload()
  expect not is_rehearsing(first)

  // None of that counted as playing.
  expect standing(open_game())[1] == "A Cup of Sugar"
}

test "an errand's card drops a rehearsal at once, even its own card" {
  tab = open_game()
  choose_errand(tab, "A Social Call")
  say(tab, "you me")
  say(tab, "you gift")
  tab.click("Say goodbye")
  rehearse_from(tab, 2)
  expect standing(tab) == ["28 turns left", "A Social Call", "Trust 10"]
  expect hint(tab) == "Nothing helps within two moves."
  choose_errand(tab, "A Social Call")
  expect tab.count(css("dialog")) == 0 and not is_rehearsing(tab)
  tab.reload()
  expect standing(tab) == ["30 turns left", "A Social Call", "Trust 7"] and not is_rehearsing(tab)
}

test "an agreement in a rehearsal earns nothing, leads to no next errand and can be rehearsed" {
  set_time_limit(120s)
  tab = open_game()
  tab.click("Wait")
  choose_errand(tab, "The Bad Jam")
  rehearse_from(tab, 0)
  for key in "12u13uw2u".chars { tab.press("{key}") }
  wait(4s)
  expect_transcripts(tab, modeled(:sugar, "you me, you gift, wait, me"), is_rehearsal: true)
  expect not tab.has_text(css("body"), "Next")
  look_back(tab, 2)
  tab.press("z")
  expect tab.texts(css(".when .quote")) == ["turn 2 of 4"] and is_rehearsing(tab)
  tab.click("Rehearse from here")
  expect_page_to_tell(tab, modeled(:sugar, "you me, you gift"), modeled(:sugar, "you me, you gift"))
  expect ticked_phrases(tab) == []
  tab.click("Errands")
  expect tab.count(css(".earned")) == 0
  tab.press("escape")
  tab.click("Stop rehearsing")
  expect_transcripts(tab, Game { ..modeled(:sugar, "wait"), has_left: true })
  expect tab.texts(css("dialog .primary")) == ["Next: The Bad Jam"]
}

test "a last turn that's taken back before its transcripts come up doesn't bring them up" {
  tab = open_game()
  say(tab, "you me danger")
  wait(2s)
  rehearse_from(tab, 0)
  for delay in [0s, 2s] {
    for key in "124u".chars { tab.press("{key}") }
    wait(delay)
    tab.press("z")
    wait(4s)
    expect tab.count(css("dialog")) == 0
    expect_page_to_tell(tab, Game(:sugar), Game(:sugar))
  }
}

test "a rehearsal begins with empty hands, and its transcripts can stop it or try again" {
  set_time_limit(120s)
  tab = open_game()
  tab.click("Wait")
  tab.click(role(:button, "gift"))
  tab.click("Say goodbye")
  for button in ["Stop rehearsing", "Try again"] {
    rehearse_from(tab, 0)
    say(tab, "you me danger")
    wait(2s)
    expect_transcripts(tab, modeled(:sugar, "you me danger"), is_rehearsal: true)
    tab.click(css("dialog button", text: button))
    expect not is_rehearsing(tab) and not tab.is_visible("Copied")
  }

  expect_page_to_tell(tab, Game(:sugar), Game(:sugar))
}

test "the forecast is for the bottles in hand, or for waiting, and doesn't wait for the drift" {
  tab = open_game()
  fail_at_jam(tab)
  rehearse_from(tab, 2)
  expect standing(tab)[0] == "18 turns left"
  expect forecast(tab) == "Forecast if you wait: “The gift is poison.” gift danger trust −1"
  for bottle in ["me", "not"] { tab.click(role(:button, bottle)) }
  expect forecast(tab)
    == "Forecast if you uncork: “Please don't poison me.” me gift danger not trust −1"
  tab.click("Open left window")
  expect_forecast(tab, modeled(:jam, "closer, gift danger, left window"), Mix {
    me: true,
    denial: true,
  })

  for key in "25zzz".chars { tab.press("{key}") }
  expect forecast(tab) == "Forecast if you wait: Osmund smells nothing. trust unchanged"
}

test "four hints put the failed jam right, which earns no seal and ticks no phrase" {
  set_time_limit(120s)
  tab = open_game()
  fail_at_jam(tab)
  rehearse_from(tab, 2)
  for move in ["Open left window", "Uncork me not", "Uncork you me", "Uncork me gift"] {
    expect follow_hint(tab) == "Toward your point: {move}"
  }

  wait(2s)
  rehearsed = modeled(:jam, "closer, gift danger, left window, me not, you me, me gift")
  expect rehearsed.ending() == "agreed" and rehearsed.trust == 7
  expect_page_to_tell(tab, rehearsed, rehearsed)
  expect_transcripts(tab, rehearsed, is_rehearsal: true)
  expect tab.is_visible("A rehearsal earns no seals.")
  tab.press("escape")
  expect ticked_phrases(tab) == ["“The gift is poison.”", "“Please don't poison me.”"]
  tab.click("Errands")
  expect tab.count(css(".errand-jam .seal")) == 3 and tab.count(css(".earned")) == 0
}

test "hints lead through The Lost Bottle from its opening" {
  set_time_limit(120s)
  tab = open_game()
  choose_errand(tab, "The Lost Bottle")
  tab.click("Wait")
  tab.click("Say goodbye")
  rehearse_from(tab, 0)
  expect List.filled_by(5, _ => follow_hint(tab)) == [
    "Toward your point: Uncork me gift",
    "Toward your point: Wait",
    "For trust: Uncork danger",
    "Toward your point: Uncork danger",
    "Toward your point: Open left window",
  ]
  wait(2s)
  expect tab.texts(css("dialog h2")) == ["An understanding"] and tab.count(css(".line.host")) == 5
  expect tab.texts(css(".standing")) == ["Trust 7 needs 5 to agree"]
}

test "a hint makes no move, and stays until a move is made or taken back" {
  tab = open_game()
  fail_at_jam(tab)
  rehearse_from(tab, 2)
  var is_shown = List<Bool>()
  for key in "h1wzhz".chars {
    tab.press("{key}")
    is_shown.push(tab.has_text(css(".aids"), "Toward your point"))
    if key == 'h' { expect standing(tab)[0] == "18 turns left" }
  }

  expect is_shown == [true, true, false, false, true, false]
}

test "a rehearsal fits a phone, begins with the room in view, and its buttons stay put" {
  set_time_limit(120s)
  tab = open_game()
  tab.resize(360, 740)
  fail_at_jam(tab)
  look_back(tab, 2)
  tab.hover(css(".levels"))
  tab.click("Rehearse from here")
  wait(1s)
  expect tab.bounding_box(css("canvas")).y >= 0.0
  buttons = tab.bounding_boxes(css(".tray button"))
  for key in "h125".chars {
    tab.press("{key}")
    expect tab.bounding_boxes(css(".tray button")) == buttons
    expect not tab.overflows_horizontally(css("html, .forecast, .aids"))
  }

  expect tab.count(css(".forecast .chip")) == 5
}
