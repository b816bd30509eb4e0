import test_tabs { BrowserTab, css, open_blank_tab }
import ./playing {
  borrow_sugar, choose_errand, open_game, say, standing, switch_errand, take_turn, ticked_phrases,
}

with test_tabs

test "a reload keeps the visit, with all that was hanging in the air" {
  tab = open_game()
  choose_errand(tab, "The Trampled Mushrooms")
  say(tab, "me danger not")
  tab.reload()
  expect tab.texts(css(".smelled")) == ["Osmund smelled “I am dangerous.” me danger"]
  take_turn(tab, "Wait")
  expect tab.texts(css(".smelled")) == ["Osmund smelled “I meant no harm.” me danger not"]
}

test "two tabs each keep their own visit, and share the seals" {
  set_time_limit(120s)
  first = open_game()
  second = open_game()
  choose_errand(second, "The Bad Jam")
  borrow_sugar(first)
  take_turn(second, "Wait")
  expect second.texts(css(".turns-left")) == ["19 turns left"]
  second.click("Errands")
  expect second.count(css(".earned")) == 2
}

test "a reload keeps each tab's own visit, and a new tab takes up the one that was played last" {
  set_time_limit(120s)
  first = open_game()
  say(first, "you me")
  second = open_game()
  switch_errand(second, "The Bad Jam")
  take_turn(second, "Wait")
  second.reload()
  first.reload()
  expect standing(first) == ["13 turns left", "A Cup of Sugar", "Trust 5 needs 6 to agree"]
  expect standing(second) == ["19 turns left", "The Bad Jam", "Trust 5 needs 7 to agree"]
  expect standing(open_game()) == standing(second)
}

test "a tab that hasn't moved keeps what it took up, even if nothing had been saved" {
  set_time_limit(120s)
  first = open_game()
  second = open_game()
  take_turn(second, "Wait")
  third = open_game()
  take_turn(second, "Wait")
  first.reload()
  third.reload()
  expect first.texts(css(".turns-left")) == ["14 turns left"]
  expect third.texts(css(".turns-left")) == ["13 turns left"]
}

test "a visit that was saved before each tab had its own still opens" {
  tab = open_blank_tab()
  tab.store(:local, "visit", `{"errand":"jam","moves":["wait"],"has_left":false}`)
  tab.visit("/")
  expect standing(tab) == ["19 turns left", "The Bad Jam", "Trust 5 needs 7 to agree"]
}

test "a tab whose own save is damaged takes up the visit that was played last" {
  tab = open_game()
  say(tab, "you me")
  tab.store(:session, "own-visit", "not JSON")
  tab.reload()
  expect standing(tab) == ["13 turns left", "A Cup of Sugar", "Trust 5 needs 6 to agree"]
}

test "a damaged save starts the first errand" {
  tab = open_blank_tab()
  tab.store(:local, "visit", `{"errand": "jam", "moves": [{"walk": {"x": -5, "y": 0}}]}`)
  tab.store(:local, "diary", "not JSON")
  tab.visit("/")
  expect tab.texts(css("h2")) == ["A Cup of Sugar"]
}

test "the game goes on when nothing can be saved" {
  tab = open_game()
  tab.set_storage_full(true)
  say(tab, "you me")
  expect tab.texts(css(".done .task")) == ["Say hello"]
}

test "a browser that can't save says so at the first move, and not before" {
  notice = "Your changes couldn't be saved on this device."
  tab = open_blank_tab()
  tab.set_storage_full(true)
  tab.visit("/")
  expect not tab.has_text(css("body"), notice)
  tab.click("Wait")
  expect tab.has_text(css("body"), notice)
}

test "the phrasebook keeps its ticks through another errand and a reload" {
  tab = open_game()
  say(tab, "you me")
  switch_errand(tab, "The Trampled Mushrooms")
  say(tab, "me danger not")
  tab.reload()
  switch_errand(tab, "The Bad Jam")
  expect ticked_phrases(tab) == ["“We are friends.”", "“I am dangerous.”"]
}

test "two tabs that take turns fill one phrasebook" {
  set_time_limit(120s)
  first = open_game()
  second = open_game()
  say(first, "you me")
  say(second, "danger")
  take_turn(first, "Wait")
  expect ticked_phrases(first) == ["“It's me.”", "“We are friends.”", "“Danger!”"]
  expect ticked_phrases(second) == ["“It's me.”", "“We are friends.”", "“Danger!”"]
}

test "a save adds to what another tab has just written, even before hearing of it" {
  tab = open_game()
  written = `{"awards": [{"errand": "jam", "seal": "agreed"}], "smelled": [{"danger": true}]}`
  tab.store(:local, "diary", written, is_heard: false)
  say(tab, "you me")
  tab.reload()
  expect ticked_phrases(tab) == ["“We are friends.”", "“Danger!”"]
  tab.click("Errands")
  expect tab.texts(css(".errand-jam .earned")) == ["Earned: Agreed"]
}
