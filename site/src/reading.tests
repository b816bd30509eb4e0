// Reads the page back, and compares it with a visit in the plain model. The words are written out
// here again, so nothing that's expected comes from the code that draws them.
import test_tabs { BrowserTab, css }
import ./rules/lexicon { look_up }
import ./rules/model { Game, Line, scent_words, terms_of }
import ./rules/scents { Mix }

// While the air drifts, `told` is the game as it was before the latest move. Otherwise it's `game`.
pub fn expect_page_to_tell(tab: BrowserTab, game: Game, told: Game) {
  expect_room_to_tell(tab, game, told)
  expect tab.texts(css(".turns-left, .afterward .quote")) == [
    if told.ending() is some(ending) {
      Text(headline(ending))
    } else {
      "{(terms_of(game.errand).turns - game.lines.size).with_noun("turn")} left"
    },
  ]
}

// This leaves out the tray, which a look back doesn't have.
pub fn expect_room_to_tell(tab: BrowserTab, game: Game, told: Game) {
  expect tab.texts(css(".briefing h2")) == [title(game)]
  expect_captions(tab, game, is_drifting: told.lines.size < game.lines.size)

  var levels = List<Text>(), strong = List<Text>()
  for i, level in told.levels() {
    levels.push("{scent_words[i]} {level}")
    if level >= 20 { strong.push(scent_words[i]) }
  }

  expect tab.texts(css(".levels li")) == levels
  expect tab.texts(css(".levels .strong .chip")) == strong

  terms = terms_of(game.errand)
  needs = if terms.needed > 0 { " needs {terms.needed} to agree" } else { "" }
  expect tab.texts(css(".standing")) == ["Trust {told.trust}{needs}"]
  expect tab.count(css(".trust .filled")) == told.trust
  expect tab.count(css(".points .done")) == told.points_made
}

// `hand` is the bottles that have been picked up.
pub fn expect_forecast(tab: BrowserTab, game: Game, hand: Mix) {
  var later = copy game
  expect later.play(if hand == Mix {} { :wait } else { :say(hand) })
  line = later.lines[game.lines.size]
  deed = if hand == Mix {} { "wait" } else { "uncork" }
  smell = if line.smelled == "" { "Osmund smells nothing." } else { saying(line.smelled) }
  change = if line.trust_change == 0 { "unchanged" } else { signed(line.trust_change) }
  expect tab.texts(css(".forecast")) == ["Forecast if you {deed}: {smell} trust {change}"]
}

fn expect_captions(tab: BrowserTab, game: Game, is_drifting: Bool) {
  line = game.lines.last() else {
    expect tab.count(css(".caption")) == 1 and tab.count(css(".welcome")) == 1
    return
  }

  deed = if line.meant == "" { "{line.deed}." } else { "meant {saying(line.meant)}" }
  var captions: List<Text> = ["Turn {game.lines.size}: you {deed}"]
  if not is_drifting {
    change = if line.trust_change == 0 { "" } else { " (trust {signed(line.trust_change)})" }
    captions.push(
      "Osmund smelled {if line.smelled == "" { "nothing." } else { saying(line.smelled) }}"
    )
    captions.push("It {mood(line.mood)}{change}. {saying(line.answer)}".trim())
  }

  expect tab.texts(css(".caption")) == captions
  expect tab.texts(css(".captions .slips li")) == if is_drifting { [] } else { line.notes() }
  expect tab.count(css(".caption.garbled"))
    == if is_garbled(line) and not is_drifting { 1 } else { 0 }
}

// The transcripts have to be open.
pub fn expect_transcripts(tab: BrowserTab, game: Game, is_rehearsal: Bool = false) {
  var guest = List<Text>(), host = List<Text>(), garbled = List<Text>()
  for i, line in game.lines {
    guest.push("{i + 1} {if line.meant == "" { "I {line.deed}." } else { saying(line.meant) }}")
    host.push("{i + 1} {host_line(line)}")
    if is_garbled(line) { garbled.push("{i + 1}") }
  }

  expect tab.texts(css("dialog h2")) == [Text(headline(game.ending() else "none"))]
  expect tab.texts(css(".line.guest")) == guest
  expect tab.texts(css(".line.host")) == host
  expect tab.texts(css(".host.garbled .turn")) == garbled

  remarks = game.lines.count(line => line.meant != "")
  length = game.lines.size.with_noun("turn")
  expect tab.texts(css(".tally")) == [
    if remarks == 0 {
      "{length}, and no remarks."
    } else {
      "{length}. {remarks - garbled.size} of {remarks.with_noun("remark")} arrived as you meant."
    },
  ]
  expect tab.texts(css("dialog .tally ~ *")).join(" ") == seal_words(game, is_rehearsal)
  expect tab.texts(css("dialog .earned"))
    == if is_rehearsal { [] } else { game.seals().map(seal => "Earned: {condition(seal, game)}") }
  expect tab.texts(css("dialog .rehearsal")).join(" ")
    == if is_rehearsal { "Rehearsal" } else { "" }

  expect tab.texts(css("dialog button:not(.primary)")).has("Call again tomorrow")
    == (game.next_day() is not none and not is_rehearsal)

  tab.click(css(".copy"))
  expect tab.copied() == copied_text(game, if is_rehearsal { " (Rehearsal)" } else { "" })
}

// All that the transcripts say about seals.
fn seal_words(game: Game, is_rehearsal: Bool) -> Text {
  if game.errand == :social_call { return "" }
  if is_rehearsal { return "A rehearsal earns no seals." }
  if game.seals().is_empty() { return "No seals this time." }
  ["agreed", "brisk", "cherished"]
    .map(
      seal => "{if game.seals().has(seal) { "Earned" } else { "Not earned" }}: {condition(seal, game)}"
    )
    .join(" ")
}

fn condition(seal: Str, game: Game) -> Text {
  match seal {
    "agreed" => "Agreed"
    "brisk" => "Within {terms_of(game.errand).par} turns"
    else => "With full trust"
  }
}

fn host_line(line: Line) -> Text {
  var parts: List<Text> = [
    if line.smelled == "" { "I smelled nothing." } else { "Osmund smelled {saying(line.smelled)}" },
  ]
  parts += line.notes().map(note => note.replace(" its ", " my "))
  if line.answer != "" { parts.push("I answered “{look_up(line.answer).words}”") }
  if line.mood == "convinced" { parts.push("Point taken.") }
  if line.trust_change != 0 { parts.push("Trust {signed(line.trust_change)}.") }
  parts.join(" ")
}

fn copied_text(game: Game, mark: Str) -> Text {
  var guest = "", host = ""
  for i, line in game.lines {
    guest += if line.meant == "" {
      "{i + 1}. I {line.deed}.\n"
    } else {
      "{i + 1}. I meant {spelled(line.meant)}\n"
    }

    host += if line.smelled == "" {
      "{i + 1}. I smelled nothing.\n"
    } else {
      "{i + 1}. I smelled {spelled(line.smelled)} and answered {spelled(line.answer)}\n"
    }
  }

  "Still Hanging in the Air: {title(game)}{mark}\n\nMy transcript\n{guest}\nOsmund's transcript\n{host}"
}

fn title(game: Game) -> Text {
  if game.is_next_day { "{game.errand.title}, the next day" } else { Text(game.errand.title) }
}

fn is_garbled(line: Line) -> Bool { line.meant != "" and line.meant != line.smelled }

fn saying(scents: Str) -> Text {
  if scents == "" { "" } else { "“{look_up(scents).words}” {scents}" }
}

fn spelled(scents: Str) -> Text { "“{look_up(scents).words}” ({scents.replace(" ", " + ")})" }

fn signed(number: Int) -> Text {
  if number > 0 { "+{number}" } else { "−{-number}" }
}

table mood(name: Str) -> Str {
  "idle"        => "sips its tea"
  "convinced"   => "takes your point"
  "unconvinced" => "doesn't trust you enough"
  "pleased"     => "is pleased"
  "unmoved"     => "is unmoved"
  else          => "is offended"
}

table headline(ending: Str) -> Str {
  "agreed"      => "An understanding"
  "thrown_out"  => "Shown the door"
  "out_of_time" => "The candle has gone out"
  "walked_out"  => "You take your leave"
  else          => "The visit hasn't ended"
}
