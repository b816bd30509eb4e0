// A visit begins at the top of the page, with the room in view.
import test_tabs { BrowserTab, css, wait }
import ./playing { choose_errand, look_back, open_game, rehearse_from, say, standing }

with test_tabs

fn open_phone(width: Int, height: Int, errand: Str) -> BrowserTab {
  tab = open_game()
  tab.resize(width, height)
  choose_errand(tab, errand)
  tab
}

fn scrolled(tab: BrowserTab) -> F64 { -tab.bounding_box(css(".page")).y }

fn expect_room_at_top(tab: BrowserTab, height: Int) {
  room = tab.bounding_box(css("canvas"))
  expect scrolled(tab) == 0.0 and room.y >= 0.0 and room.y + room.height <= F64(height)
}

fn leave_and(tab: BrowserTab, button: Str) {
  tab.click("Say goodbye")
  expect scrolled(tab) > 0.0
  tab.click(css("dialog button", text: button))
  wait(1s)
}

fn apologize(tab: BrowserTab) {
  tab.click("Step closer")
  say(tab, "me danger not")
}

test "on a phone, a next day begins at the top, and waiting doesn't go back there" {
  tab = open_phone(360, 640, "The Trampled Mushrooms")
  apologize(tab)
  leave_and(tab, "Call again tomorrow")
  expect_room_at_top(tab, 640)
  expect tab.texts(css(".levels li")).last() == "not 172"
  tab.hover("Wait")
  before = scrolled(tab)
  tab.click("Wait")
  wait(2s)
  expect before > 0.0 and scrolled(tab) == before
}

test "on a taller phone, trying again begins at the top" {
  tab = open_phone(390, 844, "The Trampled Mushrooms")
  apologize(tab)
  leave_and(tab, "Try again")
  expect_room_at_top(tab, 844)
}

test "on a phone, trying it for real begins at the top" {
  set_time_limit(120s)
  tab = open_phone(360, 640, "The Lost Bottle")
  say(tab, "me gift")
  leave_and(tab, "Call again tomorrow")
  tab.click("Wait")
  tab.click("Say goodbye")
  rehearse_from(tab, 0)
  for bottles in ["me gift", "danger", "danger"] { say(tab, bottles) }
  tab.click("Open left window")
  wait(4s)
  expect scrolled(tab) > 0.0
  tab.click(css("dialog button", text: "Try it for real"))
  wait(1s)
  expect_room_at_top(tab, 640)
  expect standing(tab)[1] == "The Lost Bottle, the next day"
  expect tab.texts(css(".levels li")).last() == "not 99"
  expect tab.texts(css(".crib")) == ["Follow my crib: Uncork me gift"]
}

fn finish_from_below(tab: BrowserTab, keys: Str) {
  for key in keys.chars { tab.press("{key}") }
  tab.hover(css(".levels"))
  wait(4s)
}

// Where a visit can be begun from. Each comes after the agreement that has the most buttons.
type Place = transcripts | tray | look_back | rehearsal | rehearsals_transcripts | rehearsals_tray

fn go_to(tab: BrowserTab, place: Place) {
  choose_errand(tab, "A Cup of Sugar")
  finish_from_below(tab, "125u124ur1u23u")
  if place == :look_back { look_back(tab, 4) }
  if place is :rehearsal | :rehearsals_transcripts | :rehearsals_tray { rehearse_from(tab, 4) }
  if place is :rehearsals_transcripts | :rehearsals_tray { finish_from_below(tab, "23u") }
  if place is :tray | :rehearsals_tray { tab.press("escape") }
}

fn open_errands_from_below(tab: BrowserTab) {
  tab.focus("Errands")
  tab.scroll_by(css(".page"), 0.0, 5000.0)
  tab.press("enter")
  expect scrolled(tab) > 0.0
}

const other_buttons: List<Text> = [
  "Copy both",
  "Look at the room",
  "Read the transcripts",
  "Take back",
  "Stop rehearsing",
]

test "every button that begins a visit returns the page to its top" {
  set_time_limit(300s)
  tab = open_phone(360, 480, "A Cup of Sugar")
  var begun = 0
  for place in [Place.transcripts, :tray, :rehearsals_transcripts, :rehearsals_tray] {
    buttons = if place is :tray | :rehearsals_tray {
      ".tray button"
    } else {
      "dialog footer button"
    }

    go_to(tab, place)
    for i, name in tab.texts(css(buttons)).filter(label => not other_buttons.has(label)) {
      if i > 0 { go_to(tab, place) }
      tab.hover(css(buttons, text: name))
      expect scrolled(tab) > 0.0
      tab.click(css(buttons, text: name))
      wait(1s)
      expect tab.count(css(".welcome")) == 1
      expect_room_at_top(tab, 480)
      begun += 1
    }
  }

  expect begun == 10
}

test "so does a card, even one that begins the same errand again before its first move" {
  set_time_limit(120s)
  tab = open_phone(360, 480, "A Cup of Sugar")
  for visited in [none, some(Place.tray), some(:look_back), some(:rehearsal)] {
    if visited is some(place) { go_to(tab, place) }
    open_errands_from_below(tab)
    tab.click(css(".errand-sugar"))
    wait(1s)
    expect_room_at_top(tab, 480)
  }
}

test "no kind of move scrolls the page" {
  set_time_limit(120s)
  tab = open_phone(360, 640, "A Social Call")
  tab.hover("Open right window")
  before = scrolled(tab)
  for key in ["w", "right", "l", "1", "u", "left", "r"] {
    tab.press(key)
    wait(2s)
    expect before > 0.0 and scrolled(tab) == before
  }
}
