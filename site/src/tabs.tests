// Several tabs take turns in one browser. The test keeps each one's visit in the plain model, where
// nothing but a step in that tab can change it.
import random
import test_tabs { BrowserTab, css, wait }
import ./playing { choose_errand, open_game, switch_errand }
import ./reading { expect_page_to_tell }
import ./rules/errands { Errand }
import ./rules/model { Game }

with test_tabs

type Step = open | close | reload | move | leave | pick

data Player { tab: BrowserTab, game: Game }

fn open_player(game: Game) -> Player { Player { tab: open_game(), game } }

fn expect_own_visit(player: Player) {
  expect player.tab.texts(css(".briefing h2")) == [Text(player.game.errand.title)]
  expect_page_to_tell(player.tab, player.game, player.game)
}

// Returns false if nothing was played.
fn Player.play(edit self, step: Step, edit dice: random.Rng) -> Bool {
  is_under_way = not @game.lines.is_empty() and @game.ending() is none
  match step {
    :move if @game.play(:swing(:left)) => {
      @tab.press("l")
      wait(1.5s)
    }
    :leave if is_under_way => {
      @tab.click("Say goodbye")
      @tab.press("escape")
      @game.has_left = true
    }
    :pick => {
      errand = if dice.below(3) == 0 { @game.errand } else { Errand.all[dice.below(7)] }
      if is_under_way and errand != @game.errand {
        switch_errand(@tab, errand.title)
      } else {
        choose_errand(@tab, errand.title)
        if is_under_way { return false }
      }

      @game = Game(errand)
    }
    else => return false
  }

  true
}

const likely_steps: List<Step> = [
  :open, :open, :close, :reload, :reload, :reload, :move, :move, :move, :leave, :pick, :pick,
]

// A step takes a while in Chromium, so the seed is fixed.
test "a tab's visit changes only by its own moves, and a new tab has the one played last" {
  set_time_limit(300s)
  var played_last = Game(:sugar), dice = random.new(1), taken = Set<Step>()
  var players: List<Player> = [open_player(played_last), open_player(played_last)]
  for _ in 0..70 {
    step = likely_steps[dice.below(likely_steps.size)]
    at = dice.below(players.size)
    for i, player in players {
      if i == at { player.tab.show() } else { player.tab.hide() }
    }

    match step {
      :open if players.size < 3 => players.push(open_player(played_last))
      :close if players.size > 1 => players.remove(at).tab.close()
      :reload => players[at].tab.reload()
      else => {
        if not players[at].play(step, edit dice) { continue }
        played_last = players[at].game
      }
    }

    taken.add(step)
    for player in players { expect_own_visit(player) }
  }

  expect taken.size == Step.all.size
}
