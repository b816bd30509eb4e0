// A plain second version of the whole game, for other tests to compare with. It has its own
// figures, spells scents as words, and calls none of the rules, so a slip there can't reach it.
import ./errands { Errand }
import ./lexicon { look_up }
import ./room { Spot }
import ./scents { Mix }
import ./turn { Move }

pub const scent_words: List<Text> = ["you", "me", "gift", "danger", "not"]

table speed_and_share(scent: Str) -> (Int, Int) {
  "you"    => (560, 40)
  "me"     => (460, 52)
  "gift"   => (340, 62)
  "danger" => (620, 55)
  else     => (190, 80)
}

// The points are written as "what has to be smelled > the answer".
pub data Terms { trust: Int, needed: Int, turns: Int, par: Int, points: List<Text> }

pub fn terms_of(errand: Errand) -> Terms {
  (trust, needed, turns, par, points) = match errand {
    :sugar => (3, 6, 14, 5, "you me > you me, you gift > me, me gift > you gift")
    :mushrooms => (5, 7, 18, 7, "me danger not > you danger not, you gift > gift, you me > you me")
    :yesterday =>
      (5, 7, 18, 8, "you gift > me, gift danger not > danger not, you me gift > you me gift")
    :jam => (5, 7, 20, 7, "gift danger > danger, me not > you, me gift > you gift")
    :lost_bottle => (6, 5, 18, 6, "me gift not > you gift, danger not > you me")
    :treaty => (
      5,
      8,
      24,
      9,
      "you me gift danger not > you me gift danger not, you me gift > you me gift, you me danger not > you me danger not",
    )
    :social_call => (7, 0, 30, 0, "")
  }

  Terms {
    trust,
    needed,
    turns,
    par,
    points: points.split(',').list().filter(point => point != "").map(point => Text(point.trim())),
  }
}

pub type Place = (Int, Int)

pub data Puff {
  scent: Text,
  is_hosts: Bool,
  turn: Int,
  at: Place,
  goal: Place,
  radius: Int = 150,
  strength: Int = 100,
}

// One turn, as a player should be told it. `meant` is empty unless bottles were uncorked, and
// `reasons` says for each scent why it was smelled, or why it wasn't.
pub data Line {
  deed: Text,
  meant: Text,
  levels: List<Int>,
  reasons: List<Text>,
  smelled: Text,
  mood: Text,
  trust_change: Int,
  answer: Text,
}

// The scents that went astray, grouped by their reasons.
pub fn Line.notes(self) -> List<Text> {
  var scents_by_reason = Map<Text, Text>()
  for i, scent in scent_words {
    if @meant.contains(scent) == @smelled.contains(scent) { continue }
    scents_by_reason.get_or_insert(@reasons[i], "") += "{scent} "
  }

  scents_by_reason.map((reason, scents) => scents + reason)
}

pub data Game {
  errand: Errand,
  trust: Int,
  air: List<Puff>,
  guest: Place = (380, 230),
  open_windows: List<Text> = [],
  points_made: Int = 0,
  kindnesses: List<Text> = [],
  lines: List<Line> = [],
  has_left: Bool = false,
  is_next_day: Bool = false,
}

pub fn Game.new(errand: Errand) -> Game {
  air: List<Puff> = match errand {
    :sugar => [
      leftover("you", (140, 130), 160, 45), leftover("me", (310, 95), 150, 45),
      leftover("gift", (170, 270), 160, 45),
    ]
    :yesterday => [leftover("not", (800, 230), 220, 90), leftover("not", (640, 150), 220, 90)]
    else => []
  }

  Game { errand, trust: terms_of(errand).trust, air }
}

fn leftover(scent: Str, at: Place, radius: Int, strength: Int) -> Puff {
  Puff { scent, is_hosts: scent != "not", turn: 0, at, goal: at, radius, strength }
}

// It's none unless the visit has ended with some "not" in the room.
pub fn Game.next_day(self) -> Game? {
  var next = Game { ..Game(@errand), is_next_day: true }, has_any = false
  for puff in @air {
    if puff.scent != "not" { continue }
    next.air.push(Puff { ..puff, turn: 0, goal: puff.at })
    has_any = true
  }

  if has_any and @ending() is not none { next } else { none }
}

pub fn Game.ending(self) -> Text? {
  terms = terms_of(@errand)
  if @errand != :social_call and @points_made == terms.points.size { return "agreed" }
  if @trust == 0 { return "thrown_out" }
  if @lines.size == terms.turns { return "out_of_time" }
  if @has_left { "walked_out" } else { none }
}

pub fn Game.seals(self) -> List<Text> {
  if @ending() != "agreed" { return [] }
  var seals: List<Text> = ["agreed"]
  if @lines.size <= terms_of(@errand).par { seals.push("brisk") }
  if @trust == 10 { seals.push("cherished") }
  seals
}

// What the host has to smell next, and how it will answer.
pub fn Game.next_point(self) -> (Text, Text)? {
  point = try terms_of(@errand).points.get(@points_made)
  (scents, answer) = point.cut_text(" > ")
  (Text(scents), Text(try answer))
}

// The levels at the latest sniff, or as the guest came in.
pub fn Game.levels(self) -> List<Int> {
  if @lines.last() is some(line) { line.levels } else { @sniff() }
}

pub fn Game.play(edit self, move: Move) -> Bool {
  if @ending() is not none { return false }
  var meant = "", deed = "waited"
  match move {
    :wait => {}
    :say(mix) => {
      meant = spell(mix)
      if not 1 <= meant.words().list().size <= 3 { return false }
      if @errand == :lost_bottle and mix.denial { return false }
      deed = "meant"
      @let_out(meant, false, @guest, @nose())
    }
    :walk(goal) => deed = @walk((goal.x, goal.y)) else return false
    :swing(window) => deed = @swing(window.name)
  }

  @drift()
  levels = @sniff()
  smelled = words_where(levels.map(level => level >= 20))
  reasons = scent_words.map(scent => if smelled.contains(scent) {
    @origin(scent)
  } else {
    @shortfall(scent)
  })

  old_trust = @trust
  (mood, answer) = @react(smelled)
  @let_out(answer, true, @nose(), @guest)
  @lines.push(Line {
    deed,
    meant,
    levels,
    reasons,
    smelled,
    mood,
    trust_change: @trust - old_trust,
    answer,
  })

  true
}

// What the hint is for, and its run. It tries the runs in order, and keeps the first of the best.
pub fn Game.hint(self) -> (Text, List<Move>)? {
  var runs = List<(List<Move>, Int, Int)>()
  for first in @hintable_moves() {
    var middle = copy self
    if not middle.play(first) { continue }
    runs.push(([first], middle.points_made, middle.trust))
    for second in middle.hintable_moves() {
      var end = copy middle
      if end.play(second) { runs.push(([first, second], end.points_made, end.trust)) }
    }
  }

  for aim in ["point", "trust"] {
    for length in [1, 2] {
      var best = List<Move>(), most_trust = -1
      for (moves, points_made, trust) in runs {
        helps = if aim == "point" { points_made > @points_made } else { trust > @trust }
        if moves.size != length or not helps or trust <= most_trust { continue }
        best = moves
        most_trust = trust
      }

      if not best.is_empty() { return (Text(aim), best) }
    }
  }

  none
}

fn Game.hintable_moves(self) -> List<Move> {
  (x, y) = @guest
  pauses: List<Move> = [
    :wait,
    :walk(Spot { x: max(x - 180, 0), y }),
    :walk(Spot { x: x + 180, y }),
    :swing(:left),
    :swing(:right),
  ]
  pauses + remarks().map(mix => Move.say(mix))
}

// Each is written as the first letters of its scents.
pub fn remarks() -> List<Mix> {
  "y m g d n ym yg yd yn mg md mn gd gn dn ymg ymd ymn ygd ygn ydn mgd mgn mdn gdn".words()
    .list()
    .map(letters => Mix {
      you: letters.has('y'),
      me: letters.has('m'),
      gift: letters.has('g'),
      danger: letters.has('d'),
      denial: letters.has('n'),
    })
}

pub fn spell(mix: Mix) -> Text {
  words_where([mix.you, mix.me, mix.gift, mix.danger, mix.denial])
}

fn words_where(flags: [Bool]) -> Text {
  var words = List<Text>()
  for i, word in scent_words {
    if flags[i] { words.push(word) }
  }

  words.join(" ")
}

fn Game.walk(edit self, goal: Place) -> Text? {
  end = on_rug(toward(@guest, on_rug(goal), 180))
  if end == @guest { return none }
  (across, along) = (end.0 - @guest.0, end.1 - @guest.1)
  @guest = end
  if across.abs() < along.abs() { return "stepped aside" }
  if across > 0 { "stepped closer" } else { "stepped back" }
}

fn Game.swing(edit self, window: Str) -> Text {
  was_open = @open_windows.has(window)
  if was_open { @open_windows.retain(other => other != window) } else { @open_windows.push(window) }
  if was_open { "shut the {window} window" } else { "opened the {window} window" }
}

fn Game.let_out(edit self, scents: Str, is_hosts: Bool, at: Place, goal: Place) {
  for scent in scents.words() {
    @air.push(Puff { scent, is_hosts, turn: @lines.size + 1, at, goal })
  }
}

fn Game.drift(edit self) {
  drafts = @open_windows.sorted().map(window => (if window == "left" { 250 } else { 750 }, 0))
  for edit puff in @air {
    (speed, share) = speed_and_share(puff.scent)
    puff.at = toward(puff.at, puff.goal, if puff.is_hosts { speed * 2 / 5 } else { speed })
    puff.radius = min(puff.radius + 25, 300)
    puff.strength = puff.strength * share / 100
    for window in drafts {
      puff.at = toward(puff.at, window, 60)
      puff.goal = toward(puff.goal, window, 60)
      puff.strength = puff.strength * 7 / 10
    }
  }

  @air.retain(puff => puff.strength >= 5)
}

fn Game.nose(self) -> Place { (850 - 12 * @trust, 210) }

fn Game.whiff(self, puff: Puff) -> Int {
  reach = puff.radius.pow(2)
  max(puff.strength * (reach - squared_gap(puff.at, @nose())) / reach, 0)
}

fn Game.sniff(self) -> List<Int> {
  scent_words.map(scent => @air.filter(puff => puff.scent == scent).sum(puff => @whiff(puff)))
}

fn Game.shortfall(self, scent: Str) -> Text {
  for puff in @air {
    is_just_uncorked = puff.scent == scent and not puff.is_hosts and puff.turn == @lines.size + 1
    if is_just_uncorked and @whiff(puff) > 0 { return "arrived too faint" }
  }

  "hadn't got there"
}

// Of two clouds that are equally strong, the older is blamed.
fn Game.origin(self, scent: Str) -> Text {
  var last_smelled = 0
  for i, line in @lines {
    if line.smelled.contains(scent) { last_smelled = i + 1 }
  }

  var origin = "", strongest = 0
  for puff in @air.filter(puff => puff.scent == scent) {
    if @whiff(puff) <= strongest { continue }
    strongest = @whiff(puff)
    origin = if puff.turn == 0 {
      "lingered from yesterday"
    } else if puff.is_hosts {
      "came from its own answer on turn {puff.turn}"
    } else if last_smelled < puff.turn {
      "arrived late from turn {puff.turn}"
    } else {
      "lingered from turn {puff.turn}"
    }
  }

  origin
}

// Returns the host's mood and its answer.
fn Game.react(edit self, smelled: Str) -> (Text, Text) {
  if smelled == "" { return ("idle", "") }
  entry = look_up(smelled)
  if @next_point() is some((scents, answer)) and scents == smelled {
    terms = terms_of(@errand)
    if @points_made == terms.points.size - 1 and @trust < terms.needed {
      return ("unconvinced", "not")
    }

    @points_made += 1
    _ = @warm_to(smelled)
    return ("convinced", answer)
  }

  if entry.trust < 0 {
    @trust = max(@trust + entry.trust, 0)
    return ("offended", entry.answer)
  }

  (if @warm_to(smelled) { "pleased" } else { "unmoved" }, entry.answer)
}

fn Game.warm_to(edit self, smelled: Str) -> Bool {
  if look_up(smelled).trust <= 0 or @kindnesses.has(smelled) { return false }
  @kindnesses.push(smelled)
  @trust = min(@trust + look_up(smelled).trust, 10)
  true
}

fn on_rug(place: Place) -> Place { (place.0.clamp(100, 580), place.1.clamp(80, 340)) }

fn squared_gap(from: Place, to: Place) -> Int { (to.0 - from.0).pow(2) + (to.1 - from.1).pow(2) }

fn toward(from: Place, to: Place, length: Int) -> Place {
  gap = squared_gap(from, to).isqrt()
  if gap <= length { return to }
  (from.0 + (to.0 - from.0) * length / gap, from.1 + (to.1 - from.1) * length / gap)
}
