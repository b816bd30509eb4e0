// The visit that is on the page, real or rehearsed, and the bottles that are in the guest's hand.
import storage
import ./picture/frame { drift_time }
import ./rules/diary { Bookmark, Diary }
import ./rules/errands { Errand }
import ./rules/scents { Mix, Scent }
import ./rules/sitting { Sitting }
import ./rules/turn { Move }
import ./rules/visit { most_bottles }
import ./sound

// The host's last reaction stays in view for this long before the transcripts cover it.
const last_word_time = 2s

live saved_diary = storage.slot("diary", Diary {})
pub live diary = @saved_diary.value

// Each tab has its own bookmark, and one that has none yet takes up the visit that was played last.
// Both are only read as the page opens, so another tab can't change the visit under the player.
live own_bookmark = storage.slot("own-visit", Bookmark {}, area: :session, shows_notice: false)
live last_played = storage.slot("visit", Bookmark {})

var sitting = Sitting.resume(@own_bookmark.found else @last_played.value)

// It's the rehearsal if there is one, and otherwise the real visit.
pub live visit = @sitting.current()
pub live is_rehearsing = @sitting.rehearsal is not none

// A visit is this tab's own from the start, though taking it up doesn't count as playing it.
task take_up_visit { keep_in_tab() }

// The turn that the guest is looking back at, where 0 is the opening.
pub var recalled: Int? = none

// Only a visit that has ended is looked back at, which is why no move can be made meanwhile.
tested claim if @recalled is not none { @visit.ending() is not none and @sheet != :transcripts }

// The visit as the room shows it.
pub live shown = if @recalled is some(turn) { @visit.up_to(turn) } else { @visit }

// The visit as far as the words on the page tell it. It's a turn behind while the air drifts, so
// that nothing gives away what the host is about to smell.
pub var told = @visit

// The words are never about another visit, or more than a turn behind.
tested claim @told.errand == @shown.errand
  and @told.carried == @shown.carried
  and @shown.turns.starts_with(@told.turns)
  and @shown.turns.size - @told.turns.size <= 1

pub var hand = Mix {}

// What's open in front of the room.
pub type Sheet = transcripts | errands | phrasebook | help
pub var sheet: Sheet? = none

// The errand whose card brought up the real transcripts. It's forgotten as they close, though not
// if they only make way for a look back or a rehearsal.
pub var picked: Errand? = none

tested claim if @picked is not none {
  (@sheet == :transcripts or @recalled is not none or @is_rehearsing)
    and @sitting.real.ending() is not none
}

// A visit that has been resumed shows its last turn as over.
var turn_began = Clock.monotonic() - 1m

pub fn seconds_into_turn() -> F64 { F64((Clock.monotonic() - @turn_began).ms()) / 1000.0 }

pub fn can_toggle(scent: Scent) -> Bool {
  @visit.ending() is none
    and @visit.errand.has_bottle(scent)
    and (@hand.has(scent) or @hand.size() < most_bottles)
}

pub fn toggle(scent: Scent) {
  if not can_toggle(scent) { return }
  @hand = @hand.toggled(scent)
  if @hand.has(scent) { sound.clink(scent) }
}

pub fn uncork() { play(:say(@hand)) }

pub fn step(across: Int, along: Int) -> Move { @visit.now().step(across, along) }

// A move that's made while the air is still drifting cuts that drift short, and is never lost.
pub fn play(move: Move) {
  if not @visit.allows(move) { return }
  @told = @visit
  _ = @sitting.play(move)
  if move is :say(bottles) {
    @hand = Mix {}
    sound.pop(bottles)
  }

  @wants_hint = false
  @turn_began = Clock.monotonic()
  if @is_rehearsing { keep_in_tab() } else { save() }
  tell_after_drift()
}

action tell_after_drift() {
  restart if running

  await sleep(drift_time)
  @told = @visit
  if @told.turns.last() is some(turn) { sound.chord(turn.smelled) }
  if @visit.ending() is none { return }
  await sleep(last_word_time)
  await until @sheet is none
  @sheet = :transcripts
}

// This is only ever true of a real visit, since a rehearsal can be dropped at any time.
pub live is_under_way = not @sitting.real.turns.is_empty() and @sitting.real.ending() is none

// From a real visit's first turn until its transcripts come up. After its last move, that's for as
// long as they're on their way, which they aren't after a reload.
live owes_transcripts = @is_under_way or (tell_after_drift.running and not @is_rehearsing)

pub fn leave() {
  if not @is_under_way { return }
  @sitting.leave()
  save()
  open_sheet(:transcripts)
}

pub fn choose(errand: Errand) {
  is_own = errand == @visit.errand
  if is_own and @is_under_way {
    close_sheet()
    return
  }

  if not is_own and @owes_transcripts { @picked = errand }
  begin(Sitting(errand))
}

pub live can_try_for_real = @sitting.can_try_for_real()

pub fn try_for_real() {
  if @can_try_for_real { begin(@sitting.for_real()) }
}

pub live can_call_again = @sitting.can_call_again()

pub fn call_again() {
  if @can_call_again { begin(@sitting.next_day()) }
}

pub live next_in_crib = @sitting.crib.first()

pub fn follow_crib() {
  if @next_in_crib is some(move) { play(move) }
}

pub var visits_begun = 0

// Every visit is begun here, unless the last one's transcripts have to come up instead.
fn begin(take fresh: Sitting) {
  if @owes_transcripts {
    if @is_under_way { leave() } else { open_sheet(:transcripts) }
    return
  }

  @sitting = fresh
  save()
  @hand = Mix {}
  @picked = none
  @visits_begun += 1
  cut_to(none)
}

pub fn look_back(turn: Int) { cut_to(turn) }

// `by` is -1 for the turn before, and 1 for the turn after.
pub fn can_look(by: Int) -> Bool {
  @recalled is some(turn) and 0 <= turn + by <= @visit.turns.size
}

pub fn look(by: Int) {
  if can_look(by) and @recalled is some(turn) { look_back(turn + by) }
}

pub fn return_to_transcripts() {
  cut_to(none)
  open_sheet(:transcripts)
}

pub live can_rehearse = @recalled is some(turn) and @sitting.can_rehearse(turn)

pub fn rehearse() {
  if not @can_rehearse { return }
  @sitting.rehearse(@recalled else panic("a rehearsal begins at the turn that's looked back at"))
  keep_in_tab()
  @hand = Mix {}
  cut_to(none)
}

pub live can_take_back = @recalled is none and @sitting.can_take_back()

pub fn take_back() {
  if not @can_take_back { return }
  @sitting.take_back()
  keep_in_tab()
  cut_to(none)
}

// A hint stays until the guest moves or takes a turn back.
pub var wants_hint = false
pub live can_hint = @is_rehearsing and @visit.ending() is none

pub fn ask_for_hint() { @wants_hint = @can_hint }

pub fn stop_rehearsing() {
  @sitting.stop_rehearsing()
  keep_in_tab()
  return_to_transcripts()
}

// Shows the room with no drift and no sheet, as it was after a turn or else as it is now.
fn cut_to(turn: Int?) {
  tell_after_drift.stop()
  @recalled = turn
  @wants_hint = false
  @told = @shown
  @turn_began = Clock.monotonic() - 1m
  @sheet = none
}

fn save() {
  latest = @sitting.real
  keep_in_tab()
  @last_played.set(Bookmark.of(latest))
  @saved_diary.change(it => it.record(latest))
}

fn keep_in_tab() { @own_bookmark.set(@sitting.bookmark()) }

pub fn open_sheet(sheet: Sheet) {
  // The transcripts have the last turn even if its air is still drifting, and don't come up again.
  if sheet == :transcripts {
    tell_after_drift.stop()
    @told = @visit
  }

  @sheet = sheet
}

pub fn close_sheet() {
  if @sheet == :transcripts and not @is_rehearsing { @picked = none }
  @sheet = none
}
