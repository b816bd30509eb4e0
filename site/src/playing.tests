// Steps that the page tests share.
import test_tabs { BrowserTab, TestColor, css, open_tab, role, wait }

// The canvas is painted in every frame, so a low frame rate keeps the tests quick.
pub fn open_game(browser: Str = "tab") -> BrowserTab {
  tab = open_tab("/", browser: browser)
  tab.set_frame_rate(2)
  tab
}

// Picks up bottles, such as "you me", uncorks them, and waits for the host's sniff.
pub fn say(tab: BrowserTab, bottles: Str) {
  for bottle in bottles.split(' ') { tab.click(role(:button, bottle)) }
  take_turn(tab, "Uncork")
}

pub fn take_turn(tab: BrowserTab, button: Str) {
  tab.click(role(:button, button))
  wait(1.5s)
}

// The canvas's pixels to one of the stage's units, of which there are 1,080 across.
pub fn stage_scale(tab: BrowserTab) -> F64 { tab.bounding_box(css("canvas")).width / 1080.0 }

pub fn color_on_stage(tab: BrowserTab, x: F64, y: F64) -> TestColor {
  tab.color_at(css("canvas"), x * stage_scale(tab), y * stage_scale(tab))
}

// Does the first errand in four turns, and waits for the transcripts.
pub fn borrow_sugar(tab: BrowserTab) {
  say(tab, "you me")
  say(tab, "you gift")
  take_turn(tab, "Wait")
  say(tab, "me")
  wait(2s)
}

pub fn choose_errand(tab: BrowserTab, title: Str) {
  tab.click(role(:button, "Errands"))
  tab.click(css(".errand", showing: title))
}

// Leaves a visit that's under way for another errand, and goes on past its transcripts.
pub fn switch_errand(tab: BrowserTab, title: Str) {
  choose_errand(tab, title)
  tab.click(css("dialog .primary", text: "Next: {title}"))
}

// The turns that are left, the errand and the trust.
pub fn standing(tab: BrowserTab) -> List<Text> {
  tab.texts(css(".turns-left, .briefing h2, .standing"))
}

// Fails at The Bad Jam in three turns, and leaves its transcripts open.
pub fn fail_at_jam(tab: BrowserTab) {
  choose_errand(tab, "The Bad Jam")
  tab.click("Step closer")
  say(tab, "gift danger")
  say(tab, "me not")
  tab.click("Say goodbye")
}

pub fn look_back(tab: BrowserTab, turn: Int) { tab.click("Look back at turn {turn}") }

pub fn rehearse_from(tab: BrowserTab, turn: Int) {
  look_back(tab, max(turn, 1))
  if turn == 0 { tab.click("Earlier") }
  tab.click("Rehearse from here")
}

// The words of the phrases that the phrasebook ticks.
pub fn ticked_phrases(tab: BrowserTab) -> List<Text> {
  tab.click("Phrasebook")
  ticked = tab.texts(css("tbody tr:has(.sr-only) .literal"))
  tab.press("escape")
  ticked
}

// Asks for a hint, makes the move that it names by the tray's buttons, and returns its words.
pub fn follow_hint(tab: BrowserTab) -> Text {
  tab.click("Hint")
  hint = tab.texts(css(".hint")).join(" ")
  move = hint.cut_text(": ").1 else panic("the hint names no move")
  if move.strip_prefix("Uncork ") is some(bottles) {
    say(tab, bottles)
  } else {
    take_turn(tab, move)
  }

  hint
}

pub fn point_on_stage(tab: BrowserTab, x: F64, y: F64) {
  tab.point_at(css("canvas"), x * stage_scale(tab), y * stage_scale(tab))
}

pub fn click_stage(tab: BrowserTab, x: F64, y: F64) {
  point_on_stage(tab, x, y)
  tab.pointer_down()
  tab.pointer_up()
  wait(2s)
}
