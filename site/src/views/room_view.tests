import test_tabs { BrowserTab, css, wait }
import ../playing { click_stage, color_on_stage, open_game, point_on_stage, rehearse_from, say }

with test_tabs

test "clicking a window opens it, and clicking the wall costs nothing" {
  tab = open_game()
  click_stage(tab, 750.0, 190.0)
  click_stage(tab, 500.0, 280.0)
  expect tab.is_visible("Shut right window")
  expect tab.texts(css(".turns-left")) == ["13 turns left"]
}

test "the guest walks to the footprints, a stride toward the pointer" {
  tab = open_game()
  point_on_stage(tab, 100.0, 436.5)
  wait(1s)
  expect color_on_stage(tab, 203.0, 441.0).r > 180
  click_stage(tab, 100.0, 436.5)
  expect tab.texts(css(".meant")) == ["Turn 1: you stepped back."]

  // The coat is pale, and the rug is dark.
  expect color_on_stage(tab, 200.0, 395.0).g > 150 and color_on_stage(tab, 380.0, 395.0).g < 80
}

test "with reduced motion, the picture holds still" {
  tab = open_game()
  tab.set_reduced_motion(true)
  say(tab, "not")
  wait(1s)
  first = color_on_stage(tab, 640.0, 300.0)
  wait(3s)
  expect first.b > 100 and color_on_stage(tab, 640.0, 300.0) == first
}

// The floor is brown in the real room, whose edges are dark.
fn looks_imagined(tab: BrowserTab) -> (Bool, Bool) {
  wait(600ms)
  floor = color_on_stage(tab, 720.0, 480.0)
  (floor.b > floor.r + 30, color_on_stage(tab, 540.0, 555.0).g > 120)
}

test "the room is blue and misty in a rehearsal, and only then" {
  tab = open_game()
  tab.click("Wait")
  expect looks_imagined(tab) == (false, false)
  tab.click("Say goodbye")
  rehearse_from(tab, 1)
  expect looks_imagined(tab) == (true, true)
  tab.click("Stop rehearsing")
  tab.press("escape")
  expect looks_imagined(tab) == (false, false)
}
