import test_tabs { css, wait }
import ./playing { borrow_sugar, open_game }

test "the sound stays off once it's turned off" with test_tabs {
  tab = open_game()
  expect tab.attribute("Sound", "aria-pressed") == "true"
  tab.click("Sound")
  tab.reload()
  expect tab.attribute("Sound", "aria-pressed") == "false"
}

type Listener {}

Listener is Loudspeaker {
  fn play(self, _note: Note) {}
}

test "with Sound off, no note is played in a whole visit"
    with test_tabs, Loudspeaker = Listener {} {
  tab = open_game()
  tab.click("Sound")
  borrow_sugar(tab)
  expect Loudspeaker.play.calls.size == 0
  expect tab.texts(css("dialog h2")) == ["An understanding"]
  expect tab.texts(css(".seal"))
    == ["Earned: Agreed", "Earned: Within 5 turns", "Not earned: With full trust"]
}

test "with Sound on, the same visit has its notes" with test_tabs, Loudspeaker = Listener {} {
  borrow_sugar(open_game())

  // Five bottles clink and pop, and the four sniffs have nine scents between them.
  expect Loudspeaker.play.calls.size == 5 + 5 + 9
}

test "Sound that's turned off while the air drifts silences the sniff, even if that can't be saved"
    with test_tabs, Loudspeaker = Listener {} {
  tab = open_game()
  tab.set_storage_full(true)
  for key in ["1", "u"] { tab.press(key) }
  tab.click("Sound")
  wait(2s)

  // They're the bottle's clink and pop.
  expect Loudspeaker.play.calls.size == 2
  expect tab.texts(css(".smelled")) == ["Osmund smelled “You there!” you"]
}
