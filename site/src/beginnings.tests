// A visit begins at the top of the page, with the room in view.
import test_tabs { BrowserTab, css, wait }
import ./playing { choose_errand, open_game, rehearse_from, say, standing }

with test_tabs

fn open_phone(width: Int, height: Int, errand: Str) -> BrowserTab {
  tab = open_game()
  tab.resize(width, height)
  choose_errand(tab, errand)
  tab
}

fn scrolled(tab: BrowserTab) -> F64 { -tab.bounding_box(css(".page")).y }

fn expect_room_at_top(tab: BrowserTab, height: Int) {
  room = tab.bounding_box(css("canvas"))
  expect scrolled(tab) == 0.0 and room.y >= 0.0 and room.y + room.height <= F64(height)
}

fn leave_and(tab: BrowserTab, button: Str) {
  tab.click("Say goodbye")
  expect scrolled(tab) > 0.0
  tab.click(css("dialog button", text: button))
  wait(1s)
}

fn apologize(tab: BrowserTab) {
  tab.click("Step closer")
  say(tab, "me danger not")
}

test "on a phone, a next day begins at the top, and waiting doesn't go back there" {
  tab = open_phone(360, 640, "The Trampled Mushrooms")
  apologize(tab)
  leave_and(tab, "Call again tomorrow")
  expect_room_at_top(tab, 640)
  expect tab.texts(css(".levels li")).last() == "not 172"
  tab.hover("Wait")
  before = scrolled(tab)
  tab.click("Wait")
  wait(2s)
  expect before > 0.0 and scrolled(tab) == before
}

test "on a taller phone, trying again begins at the top" {
  tab = open_phone(390, 844, "The Trampled Mushrooms")
  apologize(tab)
  leave_and(tab, "Try again")
  expect_room_at_top(tab, 844)
}

test "on a phone, trying it for real begins at the top" {
  set_time_limit(120s)
  tab = open_phone(360, 640, "The Lost Bottle")
  say(tab, "me gift")
  leave_and(tab, "Call again tomorrow")
  tab.click("Wait")
  tab.click("Say goodbye")
  rehearse_from(tab, 0)
  for bottles in ["me gift", "danger", "danger"] { say(tab, bottles) }
  tab.click("Open left window")
  wait(4s)
  expect scrolled(tab) > 0.0
  tab.click(css("dialog button", text: "Try it for real"))
  wait(1s)
  expect_room_at_top(tab, 640)
  expect standing(tab)[1] == "The Lost Bottle, the next day"
  expect tab.texts(css(".levels li")).last() == "not 99"
  expect tab.texts(css(".crib")) == ["Follow my crib: Uncork me gift"]
}
