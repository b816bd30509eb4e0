// The visit that's being played, and the bottles that are in the guest's hand.
import storage
import ./picture/frame { drift_time }
import ./rules/diary { Bookmark, Diary }
import ./rules/errands { Errand }
import ./rules/room { nearest_on_rug, stride }
import ./rules/scents { Mix, Scent }
import ./rules/turn { Move }
import ./rules/visit { Visit, most_bottles }
import ./sound

// The host's last reaction stays in view for this long before the transcripts cover it.
const last_word_time = 2s

live saved_diary = storage.slot("diary", Diary {})
pub live diary = @saved_diary.value

// Each tab has its own bookmark, and one that has none yet takes up the visit that was played last.
// Both are only read as the page opens, so another tab can't change the visit under the player.
live own_bookmark = storage.slot("own-visit", Bookmark {}, area: :session, shows_notice: false)
live last_played = storage.slot("visit", Bookmark {})

pub var visit = (@own_bookmark.found else @last_played.value).resume()

// A visit is this tab's own from the start, though taking it up doesn't count as playing it.
task take_up_visit { keep_in_tab() }

// The visit as far as the words on the page tell it. It's a turn behind while the air drifts, so
// that nothing gives away what the host is about to smell.
pub var told = @visit

// The words are never about another visit, or more than a turn behind.
tested claim @told.errand == @visit.errand
  and @visit.turns.starts_with(@told.turns)
  and @visit.turns.size - @told.turns.size <= 1

pub var hand = Mix {}

// What's open in front of the room.
pub type Sheet = transcripts | errands | phrasebook | help
pub var sheet: Sheet? = none

// The errand that the guest has just left the visit for. It's forgotten as the transcripts close.
pub var picked: Errand? = none

tested claim if @picked is not none { @sheet == :transcripts and @visit.ending() == :walked_out }

// A visit that has been resumed shows its last turn as over.
var turn_began = Clock.monotonic() - 1m

pub fn seconds_into_turn() -> F64 { F64((Clock.monotonic() - @turn_began).ms()) / 1000.0 }

pub fn can_toggle(scent: Scent) -> Bool {
  @visit.ending() is none
    and @visit.errand.has_bottle(scent)
    and (@hand.has(scent) or @hand.size() < most_bottles)
}

pub fn toggle(scent: Scent) {
  if not can_toggle(scent) { return }
  @hand = @hand.toggled(scent)
  if @hand.has(scent) { sound.clink(scent) }
}

pub fn uncork() { play(:say(@hand)) }

// A stride in a direction, where (1, 0) is toward the host.
pub fn step(across: Int, along: Int) -> Move {
  guest = @visit.now().guest
  :walk(nearest_on_rug(guest.x + across * stride, guest.y + along * stride))
}

// A move that's made while the air is still drifting cuts that drift short, and is never lost.
pub fn play(move: Move) {
  if not @visit.allows(move) { return }
  @told = @visit
  _ = @visit.play(move)
  if move is :say(bottles) {
    @hand = Mix {}
    sound.pop(bottles)
  }

  @turn_began = Clock.monotonic()
  save()
  tell_after_drift()
}

action tell_after_drift() {
  restart if running

  await sleep(drift_time)
  @told = @visit
  if @told.turns.last() is some(turn) { sound.chord(turn.smelled) }
  if @visit.ending() is none { return }
  await sleep(last_word_time)
  await until @sheet is none
  @sheet = :transcripts
}

pub live is_under_way = not @visit.turns.is_empty() and @visit.ending() is none

pub fn leave() {
  if not @is_under_way { return }
  @visit.leave()
  save()
  @told = @visit
  open_sheet(:transcripts)
}

// This is the only way to another visit, and one that's under way gets its transcripts first.
pub fn choose(errand: Errand) {
  if not @is_under_way {
    begin(errand)
  } else if errand == @visit.errand {
    close_sheet()
  } else {
    leave()
    @picked = errand
  }
}

fn begin(errand: Errand) {
  tell_after_drift.stop()
  @visit = Visit(errand)
  save()
  @told = @visit
  @hand = Mix {}
  close_sheet()
}

fn save() {
  latest = @visit
  keep_in_tab()
  @last_played.set(Bookmark.of(latest))
  @saved_diary.change(it => it.record(latest))
}

fn keep_in_tab() { @own_bookmark.set(Bookmark.of(@visit)) }

pub fn open_sheet(sheet: Sheet) {
  // Someone who has already read the transcripts shouldn't be shown them again.
  if sheet == :transcripts { tell_after_drift.stop() }
  @sheet = sheet
}

pub fn close_sheet() {
  @sheet = none
  @picked = none
}
