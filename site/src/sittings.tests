// Plays whole visits on the page, and reads it back after every move. The test keeps its own record
// of the moves in the plain model, so it doesn't depend on what the page thinks was played.
import random
import test_tabs { BrowserTab, role, wait }
import ./playing { choose_errand, look_back, open_game }
import ./reading { expect_forecast, expect_page_to_tell, expect_room_to_tell, expect_transcripts }
import ./rules/errands { Errand }
import ./rules/lexicon
import ./rules/model { Game, scent_words }
import ./rules/room { Spot }
import ./rules/scents { Mix }
import ./rules/scripts { mix_named, perfect_visit }
import ./rules/turn { Move }

with test_tabs

// Makes a move that's named as in a script, and returns it. The keys also try moves that should be
// refused, whose buttons are disabled.
fn make_move(tab: BrowserTab, game: Game, name: Str, by_keys: Bool) -> Move {
  (x, y) = game.guest
  swing = if game.open_windows.has(name.cut(' ').0) { "Shut" } else { "Open" }
  (key, button, move): (Str, Text, Move) = match name {
    "wait" => ("w", "Wait", :wait)
    "closer" => ("right", "Step closer", :walk(Spot { x: x + 180, y }))
    "back" => ("left", "Step back", :walk(Spot { x: max(x - 180, 0), y }))
    "aside" => ("shift+up", "", :walk(Spot { x, y: max(y - 180, 0) }))
    "left window" => ("l", "{swing} {name}", :swing(:left))
    "right window" => ("r", "{swing} {name}", :swing(:right))
    else => ("u", "Uncork", :say(mix_named(pick_up(tab, game, name, by_keys))))
  }

  var trial = copy game
  if by_keys or button == "" or not trial.play(move) {
    tab.press(key)
  } else {
    tab.click(role(:button, button))
  }

  move
}

// Reaches for the bottles, and returns those that should end up in the hand.
fn pick_up(tab: BrowserTab, game: Game, scents: Str, by_keys: Bool) -> Text {
  var hand = List<Text>()
  for i, scent in scent_words {
    if not scents.contains(scent) { continue }
    is_taken = hand.size < 3 and not (game.errand == :lost_bottle and scent == "not")
    if by_keys or not is_taken { tab.press("{i + 1}") } else { tab.click(role(:button, scent)) }
    if is_taken { hand.push(scent) }
  }

  hand.join(" ")
}

const pauses: List<Text> = ["closer", "back", "aside", "left window", "right window"]

fn some_move(game: Game, edit dice: random.Rng) -> Text {
  match dice.below(10) {
    0..=2 => game.next_point()?.0 else "you me"
    3..=4 => lexicon.entries[dice.below(32)].scents
    5..=7 => pauses[dice.below(pauses.size)]
    else => "wait"
  }
}

fn play_at_random(errand: Errand, seed: Int) -> Game {
  tab = open_game()
  choose_errand(tab, errand.title)
  var game = Game(errand), told = Game(errand), dice = random.new(seed)
  while game.ending() is none {
    expect_page_to_tell(tab, game, told)
    if game.lines.size > 0 and dice.below(25) == 0 {
      tab.click("Say goodbye")
      game.has_left = true
      expect_transcripts(tab, game)
      break
    }

    before = copy game
    name = some_move(game, edit dice)
    if game.play(make_move(tab, before, name, dice.below(2) == 0)) { told = before }
    expect_page_to_tell(tab, game, told)
    match dice.below(8) {
      0..=1 => continue  // The next move cuts the drift short.
      2 => tab.reload()
      else => wait(1.5s)
    }

    told = game
  }

  tab.reload()
  expect_page_to_tell(tab, game, game)
  tab.click("Read the transcripts")
  expect_transcripts(tab, game)
  tab.close()
  game
}

// A visit takes several seconds in Chromium, so the seeds are fixed, with one for each errand.
test "the page tells random visits truly, through interruptions and reloads" {
  set_time_limit(300s)
  games = Errand.all.map(errand => play_at_random(errand, Int(errand)))
  for ending in ["agreed", "out_of_time", "walked_out"] {
    expect games.any(game => game.ending() == ending)
  }
}

fn play_script(tab: BrowserTab, errand: Errand, script: Str) -> Game {
  choose_errand(tab, errand.title)
  var game = Game(errand)
  for name in script.split(',') {
    move = make_move(tab, game, name.trim(), true)
    expect game.play(move)
    wait(1.5s)
    expect_page_to_tell(tab, game, game)
  }

  wait(2s)
  expect_transcripts(tab, game)
  tab.press("escape")
  game
}

test "the page tells each errand's perfect visit truly" {
  set_time_limit(180s)
  tab = open_game()
  for errand in Errand.all.filter(errand => errand != :social_call) {
    expect play_script(tab, errand, perfect_visit(errand)).seals().size == 3
  }
}

test "the page tells of a guest who's refused, and then thrown out" {
  set_time_limit(120s)
  refusal = "gift danger, closer, wait, wait, me not, left window, wait, wait, me gift"
  game = play_script(open_game(), :jam, "{refusal}, wait, you me danger, you me danger")
  expect game.lines.any(line => line.mood == "unconvinced") and game.ending() == "thrown_out"
}

// The model has no way to undo, so `games` has the game as it opened, and after each turn.
fn add_some_move(tab: BrowserTab, edit games: List<Game>, edit dice: random.Rng) {
  var game = copy games[games.size - 1]
  move = make_move(tab, game, some_move(game, edit dice), true)
  if game.play(move) { games.push(game) }
}

// Starts in the transcripts, reads every turn back from the last, and rehearses from one of them.
fn go_over(tab: BrowserTab, edit games: List<Game>, edit dice: random.Rng) {
  look_back(tab, games.size - 1)
  for game in reverse games {
    expect_room_to_tell(tab, game, game)
    expect tab.is_visible("Rehearse from here") == (game.ending() is none)
    tab.press("left")
  }

  games.truncate(1 + dice.below(games.size - 1))
  for _ in 1..games.size { tab.press("right") }
  tab.click("Rehearse from here")
}

fn rehearse_at_random(errand: Errand, edit dice: random.Rng, edit taken: Set<Text>) {
  tab = open_game(browser: errand.name)
  choose_errand(tab, errand.title)
  var games: List<Game> = [Game(errand)]
  while games.size < 5 and games[games.size - 1].ending() is none {
    add_some_move(tab, edit games, edit dice)
  }

  real = Game { ..games[games.size - 1], has_left: true }
  if games[games.size - 1].ending() is none { tab.click("Say goodbye") } else { wait(4s) }
  shared = (tab.stored(:local, "visit"), tab.stored(:local, "diary"))
  go_over(tab, edit games, edit dice)
  for _ in 0..25 {
    has_ended = games[games.size - 1].ending() is not none
    step = match dice.below(8) {
      0..=1 if games.size > 1 => "take back"
      2 => "reload"
      else => if has_ended { "go over" } else { "move" }
    }

    match step {
      "take back" => {
        tab.press("z")
        _ = games.pop()
      }
      "reload" => tab.reload()
      "move" => {
        add_some_move(tab, edit games, edit dice)
        wait(1.5s)
      }
      else => {
        tab.click("Read the transcripts")
        expect_transcripts(tab, games[games.size - 1], is_rehearsal: true)
        go_over(tab, edit games, edit dice)
      }
    }

    taken.add(step)
    game = games[games.size - 1]
    expect_page_to_tell(tab, game, game)
    if game.ending() is none { expect_forecast(tab, game, Mix {}) }
    expect (tab.stored(:local, "visit"), tab.stored(:local, "diary")) == shared
  }

  tab.click("Stop rehearsing")
  expect_transcripts(tab, real)
  tab.close()
}

test "the page tells random rehearsals truly, and they change nothing that's real" {
  set_time_limit(300s)
  var dice = random.new(1), taken = Set<Text>()
  for errand in [Errand.sugar, :yesterday, :lost_bottle] {
    rehearse_at_random(errand, edit dice, edit taken)
  }

  expect taken.size == 4
}
