import json
import test_tabs { BrowserTab, css, open_tab, role, wait }
import ./playing { choose_errand, color_on_stage, open_game, say, take_turn }
import ./reading { expect_page_to_tell, expect_transcripts }
import ./rules/diary { Bookmark }
import ./rules/model { Game, Place, Puff }

with test_tabs

test "the parlor is painted" {
  tab = open_tab("/")
  wait(100ms)
  expect tab.color_at(css("canvas"), 20.0, 20.0).a == 255
}

test "a cloud is painted where it has drifted to, and is gone once it has faded" {
  tab = open_game()
  choose_errand(tab, "The Trampled Mushrooms")
  wait(1s)
  bare = color_on_stage(tab, 570.0, 340.0)
  say(tab, "not")
  wait(1s)
  expect color_on_stage(tab, 570.0, 340.0).b > bare.b + 80
  expect color_on_stage(tab, 200.0, 420.0).b < bare.b + 30
  take_turn(tab, "Open left window")
  take_turn(tab, "Open right window")
  for _ in 0..3 { take_turn(tab, "Wait") }
  expect (color_on_stage(tab, 570.0, 340.0).b - bare.b).abs() < 12
}

test "the fronds light up for the scents that are smelled" {
  tab = open_game()
  say(tab, "gift not")
  wait(1s)

  // The trunk's tip is at 814, 335. The middle frond is for gift, and the last is for not.
  expect color_on_stage(tab, 940.0, 137.0).r > 230
  expect color_on_stage(tab, 999.0, 166.0).b < 160
}

test "the page fits a phone, and the bottles stay put as the captions come and go" {
  tab = open_game()
  tab.resize(360, 740)
  choose_errand(tab, "The Hedge Treaty")
  tray = tab.bounding_box(css(".tray"))
  say(tab, "gift not")
  say(tab, "you me danger")
  expect tab.texts(css(".smelled .chip")).size == 5
  expect tab.bounding_box(css(".tray")) == tray
  expect not tab.overflows_horizontally(css("html, .caption"))
  tab.click(role(:button, "Say goodbye"))
  expect not tab.overflows_horizontally(css(".transcripts"))
}

test "the longest captions don't overlap on a small laptop" {
  tab = open_game()
  tab.resize(1024, 700)
  choose_errand(tab, "The Hedge Treaty")
  say(tab, "gift not")
  say(tab, "you me danger")
  expect not tab.bounding_box(css(".smelled")).overlaps(tab.bounding_box(css(".answered")))
  expect not tab.overflows_horizontally(css(".captions"))
}

// Random steps may have called again, so the model starts with any air that the save carries over.
fn opening_of(bookmark: Bookmark) -> Game {
  var game = Game { ..Game(bookmark.errand), is_next_day: not bookmark.carried.is_empty() }
  for remnant in bookmark.carried {
    at: Place = (remnant.center.x, remnant.center.y)
    game.air.push(Puff {
      scent: "not",
      is_hosts: remnant.speaker == :host,
      turn: 0,
      at,
      goal: at,
      radius: remnant.radius,
      strength: remnant.strength,
    })
  }

  game
}

// Random steps don't say what they clicked, so this takes the moves from the save.
fn saved_game(tab: BrowserTab) -> Game {
  bookmark = json.decode<Bookmark>(tab.stored(:local, "visit") else `{}`)
  var saved = opening_of(bookmark)
  for move in bookmark.moves { expect saved.play(move) }
  saved.has_left = bookmark.has_left
  saved
}

// Random steps may end in a look back or a rehearsal. This reads a rehearsal back, and leaves both.
fn return_to_real_visit(tab: BrowserTab) {
  if tab.is_visible("Back to the transcripts") {
    tab.click("Back to the transcripts")
    tab.press("escape")
  }

  bookmark = json.decode<Bookmark>(tab.stored(:session, "own-visit") else `{}`)
  moves = bookmark.rehearsal else return
  var rehearsed = opening_of(bookmark)
  for move in moves { expect rehearsed.play(move) }
  expect_page_to_tell(tab, rehearsed, rehearsed)
  tab.click("Stop rehearsing")
  tab.press("escape")
}

test "clicking about at random never breaks the page, which tells the visit that was played" {
  set_time_limit(180s)
  tab = open_game()
  var transcripts_read = 0
  for _ in 0..2 {
    tab.run_random_steps(60)
    wait(4s)
    tab.press("escape")
    return_to_real_visit(tab)
    played = saved_game(tab)
    expect_page_to_tell(tab, played, played)
    if played.lines.is_empty() { continue }
    tab.click(if played.ending() is none { "Say goodbye" } else { "Read the transcripts" })
    expect_transcripts(tab, saved_game(tab))
    transcripts_read += 1
  }

  expect transcripts_read > 0
}
