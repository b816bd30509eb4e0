// Steps that the page tests share.
import test_tabs { BrowserTab, open_tab, role, wait }

// The canvas is painted in every frame, so a low frame rate keeps the tests quick.
pub fn open_game() -> BrowserTab {
  tab = open_tab("/")
  tab.set_frame_rate(2)
  tab
}

// Picks up bottles, such as "you me", uncorks them, and waits for the host's sniff.
pub fn say(tab: BrowserTab, bottles: Str) {
  for bottle in bottles.split(' ') { tab.click(role(:button, bottle)) }
  take_turn(tab, "Uncork")
}

pub fn take_turn(tab: BrowserTab, button: Str) {
  tab.click(role(:button, button))
  wait(1.5s)
}
