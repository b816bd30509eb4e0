import test_tabs { BrowserTab, css, wait }
import ../playing {
  choose_errand, click_stage, fail_at_jam, follow_hint, open_game, rehearse_from, standing,
  ticked_phrases,
}
import ../reading { expect_transcripts }
import ../rules/scripts { modeled }

with test_tabs

// Puts the failed jam right in a rehearsal, and leaves its transcripts open.
fn open_solved_jam() -> BrowserTab {
  tab = open_game()
  fail_at_jam(tab)
  rehearse_from(tab, 2)
  for _ in 0..4 { _ = follow_hint(tab) }
  wait(2s)
  expect tab.texts(css("dialog .primary")) == ["Try it for real"]
  tab
}

fn crib(tab: BrowserTab) -> Text {
  tab.texts(css(".crib")).join(" ").replace("Follow my crib: ", "")
}

// Returns the move that the crib named.
fn follow_crib(tab: BrowserTab) -> Text {
  named = crib(tab)
  tab.click(css(".crib", showing: "Follow my crib"))
  named
}

test "a rehearsal's moves can be followed for real, through a reload, and then earn seals" {
  set_time_limit(120s)
  tab = open_solved_jam()
  tab.click(css("dialog .primary"))
  expect tab.count(css(".forecast, .aids, .rehearsal")) == 0 and crib(tab) == "Step closer"
  expect standing(tab)[0] == "20 turns left"
  tab.click("Step closer")
  shown = tab.screen()
  for key in ["z", "h"] { tab.press(key) }
  expect tab.screen() == shown
  expect List.filled_by(2, _ => follow_crib(tab)) == ["Uncork gift danger", "Open left window"]
  tab.reload()
  expect List.filled_by(3, _ => follow_crib(tab))
    == ["Uncork me not", "Uncork you me", "Uncork me gift"]
  wait(4s)
  expect_transcripts(
    tab,
    modeled(:jam, "closer, gift danger, left window, me not, you me, me gift"),
  )
  tab.press("escape")
  expect tab.texts(css(".standing")) == ["Trust 7 needs 7 to agree"]
  expect ticked_phrases(tab).has("“It wasn't me.”")
  tab.click("Errands")
  expect tab.texts(css(".errand-jam .earned")) == ["Earned: Agreed", "Earned: Within 7 turns"]
}

test "another move discards the crib for good, and a new tab never has it" {
  set_time_limit(120s)
  tab = open_solved_jam()
  tab.double_click(css("dialog .primary"))
  other = open_game()
  expect standing(other) == ["20 turns left", "The Bad Jam", "Trust 5 needs 7 to agree"]
  expect crib(other) == "" and crib(tab) == "Step closer"
  tab.click("Wait")
  expect crib(tab) == ""
  tab.reload()
  expect crib(tab) == "" and standing(tab)[0] == "19 turns left"
}

test "the crib names each kind of walk, and walks to a spot that was clicked" {
  set_time_limit(120s)
  tab = open_game()
  tab.click("Wait")
  tab.click("Say goodbye")
  rehearse_from(tab, 0)
  for key in ["left", "right", "shift+down", "shift+up", "l", "l"] { tab.press(key) }
  click_stage(tab, 395.0, 430.0)
  for key in "12u13uw2u".chars { tab.press("{key}") }
  wait(4s)
  rehearsed = tab.texts(css(".line"))
  tab.press("escape")
  tab.click("Try it for real")
  expect List.filled_by(7, _ => follow_crib(tab)) == [
    "Step back",
    "Step closer",
    "Step away from the windows",
    "Step toward the windows",
    "Open left window",
    "Shut left window",
    "Walk to the spot that I clicked",
  ]
  for _ in 0..4 { tab.press("c") }
  wait(4s)
  expect tab.texts(css(".line")) == rehearsed
  expect tab.texts(css("dialog .earned")) == ["Earned: Agreed"]
}

test "a visit that's begun afresh by its card has no crib" {
  set_time_limit(120s)
  tab = open_solved_jam()
  tab.click(css("dialog .primary"))
  choose_errand(tab, "The Bad Jam")
  expect crib(tab) == ""
}
