import test_tabs { BrowserTab, css, wait }
import ../playing {
  choose_errand, look_back, open_game, rehearse_from, say, standing, take_turn, ticked_phrases,
}
import ../reading { expect_page_to_tell, expect_transcripts }
import ../rules/model { Game }
import ../rules/scripts { modeled }

with test_tabs

const call_again = "Call again tomorrow"
const apology = "closer, me danger not"

fn open_errand(title: Str) -> BrowserTab {
  tab = open_game()
  choose_errand(tab, title)
  tab
}

// Leaves the transcripts open.
fn open_apology() -> BrowserTab {
  tab = open_errand("The Trampled Mushrooms")
  tab.click("Step closer")
  say(tab, "me danger not")
  tab.click("Say goodbye")
  tab
}

fn come_back(tab: BrowserTab) { tab.click(css("dialog button", text: call_again)) }

fn leave_and_come_back(tab: BrowserTab) {
  tab.click("Say goodbye")
  come_back(tab)
}

fn open_spoiled_offer() -> BrowserTab {
  tab = open_apology()
  come_back(tab)
  say(tab, "you gift")
  tab
}

// The gauges, from "you" to "not".
fn gauges(tab: BrowserTab) -> Text { tab.texts(css(".levels .number")).join(" ") }

fn smelled(tab: BrowserTab) -> Text { tab.texts(css(".smelled .quote")).join(" ") }

test "yesterday's apology attaches itself to today's offer" {
  set_time_limit(120s)
  tab = open_apology()
  expect tab.texts(css("dialog .primary")) == ["Try again"]
  come_back(tab)
  expect standing(tab)
    == ["18 turns left", "The Trampled Mushrooms, the next day", "Trust 5 needs 7 to agree"]
  expect tab.count(css(".done, dialog")) == 0 and gauges(tab) == "0 0 0 0 172"
  say(tab, "you gift")
  expect smelled(tab) == "“No gift for you.”" and standing(tab)[2] == "Trust 3 needs 7 to agree"
  expect tab.texts(css(".captions .slips li")) == ["not lingered from yesterday"]
  expect ticked_phrases(tab).has("“No gift for you.”")
  tab.click("Say goodbye")
  spoiled = modeled(:mushrooms, "{apology}, tomorrow, you gift")
  expect_transcripts(tab, Game { ..spoiled, has_left: true })
  expect tab.copied()?.lines().first()
    == "Still Hanging in the Air: The Trampled Mushrooms, the next day"
}

test "a next day lasts through a reload, is taken up by a new tab, and leads to another" {
  set_time_limit(120s)
  tab = open_spoiled_offer()
  tab.reload()
  for shown in [tab, open_game()] {
    expect standing(shown)
      == ["17 turns left", "The Trampled Mushrooms, the next day", "Trust 3 needs 7 to agree"]
    expect gauges(shown) == "40 0 52 0 139"
  }

  tab.click("Say goodbye")
  look_back(tab, 1)
  tab.click("Earlier")
  expect gauges(tab) == "0 0 0 0 172"
  tab.click("Back to the transcripts")
  come_back(tab)
  expect standing(tab)[1] == "The Trampled Mushrooms, the next day"
  expect gauges(tab) == "0 0 0 0 139"
  tab.reload()
  take_turn(tab, "Wait")
  expect smelled(tab) == "“No.”" and gauges(tab) == "0 0 0 0 112"
}

test "trying again after a next day begins in clean air, and with no “not” there's no calling again" {
  set_time_limit(120s)
  tab = open_spoiled_offer()
  tab.click("Say goodbye")
  tab.click(css("dialog button", text: "Try again"))
  expect standing(tab)[1] == "The Trampled Mushrooms" and gauges(tab) == "0 0 0 0 0"
  say(tab, "you gift")
  expect smelled(tab) == "“A gift for you.”" and standing(tab)[2] == "Trust 7 needs 7 to agree"
  tab.click("Say goodbye")
  expect tab.count(css("dialog")) == 1 and not tab.has_text(css("body"), call_again)
}

test "Osmund's own refusal lasts the night, and helps to earn seals" {
  set_time_limit(120s)
  tab = open_errand("The Lost Bottle")
  say(tab, "me gift")
  expect tab.texts(css(".answered .quote")) == ["“No.”"]
  leave_and_come_back(tab)
  expect gauges(tab) == "0 0 0 0 99"
  say(tab, "me gift")
  expect tab.count(css(".points .done")) == 1
  say(tab, "danger")
  say(tab, "danger")
  take_turn(tab, "Open left window")
  wait(2s)
  expect tab.texts(css("dialog h2")) == ["An understanding"] and tab.count(css(".line.host")) == 4
  expect tab.texts(css(".standing")) == ["Trust 8 needs 5 to agree"]
  tab.press("escape")
  tab.click("Errands")
  expect tab.texts(css(".errand-lost_bottle .earned"))
    == ["Earned: Agreed", "Earned: Within 6 turns"]
}

test "a guest who was shown the door can call again from the tray, and finds the usual air too" {
  set_time_limit(120s)
  tab = open_errand("Yesterday's Apology")
  expect gauges(tab) == "0 0 0 0 130"
  for _ in 0..3 { say(tab, "you gift") }
  expect tab.texts(css(".tray .quote")) == ["Shown the door"]
  expect tab.texts(css(".tray button")) == ["Read the transcripts", "Try again", call_again]
  expect tab.texts(css(".tray .primary")) == ["Try again"]
  tab.click(call_again)
  expect tab.texts(css("dialog h2")) == ["Shown the door"]
  tab.press("escape")
  tab.click(call_again)
  wait(3s)
  expect standing(tab)[2] == "Trust 5 needs 7 to agree" and gauges(tab) == "0 0 0 0 205"
  expect tab.count(css("dialog")) == 0
}

test "a “not” that hadn't got there never does" {
  set_time_limit(120s)
  tab = open_game()
  say(tab, "not")
  leave_and_come_back(tab)
  expect standing(tab)[1] == "A Cup of Sugar, the next day" and gauges(tab) == "0 0 0 0 0"
  for _ in 0..2 {
    take_turn(tab, "Wait")
    expect smelled(tab) == "nothing." and gauges(tab) == "0 0 0 0 0"
  }
}

test "a window that was left open is shut the next day" {
  set_time_limit(120s)
  tab = open_errand("A Social Call")
  tab.click("Step closer")
  say(tab, "me danger not")
  take_turn(tab, "Open right window")
  leave_and_come_back(tab)
  expect tab.is_visible("Open left window") and tab.is_visible("Open right window")
  expect standing(tab)[2] == "Trust 7" and gauges(tab) == "0 0 0 0 80"
  take_turn(tab, "Wait")
  expect smelled(tab) == "“No.”" and gauges(tab) == "0 0 0 0 66"
}

test "a rehearsal's ending doesn't offer to call again, and its air doesn't last the night" {
  set_time_limit(120s)
  tab = open_apology()
  rehearse_from(tab, 2)
  for _ in 0..5 { say(tab, "you gift") }
  wait(2s)
  expect tab.texts(css("dialog h2")) == ["Shown the door"]
  expect tab.texts(css(".levels li")).last() == "not 24"
  expect not tab.has_text(css("dialog"), call_again)
  tab.press("escape")
  expect tab.texts(css(".tray button")) == ["Read the transcripts", "Take back", "Try again"]
  tab.click("Stop rehearsing")
  come_back(tab)
  expect gauges(tab) == "0 0 0 0 172"
}

test "a next day's rehearsal keeps its air through a reload, and when it's tried for real" {
  set_time_limit(120s)
  tab = open_errand("The Lost Bottle")
  say(tab, "me gift")
  leave_and_come_back(tab)
  tab.click("Wait")
  tab.click("Say goodbye")
  rehearse_from(tab, 0)
  tab.reload()
  expect gauges(tab) == "0 0 0 0 99"
  for key in "23u4u4ul".chars { tab.press("{key}") }
  wait(4s)
  agreement = modeled(:lost_bottle, "me gift, tomorrow, me gift, danger, danger, left window")
  expect_transcripts(tab, agreement, is_rehearsal: true)
  tab.click(css("dialog .primary", text: "Try it for real"))
  for _ in 0..4 { tab.press("c") }
  wait(4s)
  expect_transcripts(tab, agreement)

  // The errand that comes next has its usual air.
  tab.click(css("dialog .primary", text: "Next: The Hedge Treaty"))
  expect standing(tab)[1] == "The Hedge Treaty" and gauges(tab) == "0 0 0 0 0"
}

test "a next day's own card carries on with it once it's under way, and otherwise clears the air" {
  set_time_limit(120s)
  tab = open_spoiled_offer()
  choose_errand(tab, "The Trampled Mushrooms")
  spoiled = modeled(:mushrooms, "{apology}, tomorrow, you gift")
  expect_page_to_tell(tab, spoiled, spoiled)

  choose_errand(tab, "The Bad Jam")
  expect tab.texts(css("dialog .primary")) == ["Next: The Bad Jam"]
  come_back(tab)
  expect gauges(tab) == "0 0 0 0 139"
  choose_errand(tab, "The Trampled Mushrooms")
  expect standing(tab)[1] == "The Trampled Mushrooms" and gauges(tab) == "0 0 0 0 0"
}
