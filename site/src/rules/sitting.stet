// All that one tab is playing: its real visit, and any rehearsal that has been made from it.
import ./diary { Bookmark }
import ./errands { Errand }
import ./turn { Move }
import ./visit { Visit, replay }

// `crib` has the moves of a rehearsal that are still to be made for real.
pub type Sitting {
  pub readonly real: Visit,
  pub readonly rehearsal: Visit? = none,
  pub readonly crib: List<Move> = [],
}
  claim @rehearsal is none or @crib.is_empty()
  // There are always real transcripts to go back to, and a rehearsal has no goodbye.
  claim if @rehearsal is some(rehearsal) {
    @real.ending() is not none and rehearsal.errand == @real.errand and not rehearsal.has_left
  }
  // A rehearsal opens in the air that the real visit did.
  claim if @rehearsal is some(rehearsal) { rehearsal.carried == @real.carried }

pub fn Sitting.new(errand: Errand) -> Sitting {
  claim result.real.errand == errand and result.real.turns.is_empty() and result.rehearsal is none
  claim result.crib.is_empty() and result.real.now().air == errand.leftovers()

  Sitting { real: Visit(errand) }
}

// The visit that the guest's moves go to.
pub fn Sitting.current(self) -> read Visit {
  if @rehearsal is some(rehearsal) { return rehearsal }
  @real
}

// Takes a turn, or returns false if the move isn't allowed.
pub fn Sitting.play(edit self, move: Move) -> Bool {
  claim result == (old self).current().allows(move)
  claim @current() == (old self).current().after(move)
  claim (@rehearsal is none) == (old @rehearsal is none)
  claim if @rehearsal is not none { @real == old @real }

  // The crib's next move uses that move up, any other discards it, and a refused one does neither.
  spec crib = old @crib
  spec is_followed = crib.first() is some(next) and (old @real).now().is_same_move(next, move)
  claim @crib == if not result { crib } else if is_followed { crib[1..] } else { [] }

  if edit @rehearsal is some(rehearsal) { return rehearsal.play(move) }
  follows_crib = @crib.first() is some(next) and @real.now().is_same_move(next, move)
  if not @real.play(move) { return false }
  if follows_crib { _ = @crib.remove(0) } else { @crib.clear() }
  true
}

pub fn Sitting.leave(edit self) {
  claim if old @rehearsal is not none { self == old self }

  if @rehearsal is not none { return }
  @real.leave()
  @crib.clear()
}

pub fn Sitting.can_call_again(self) -> Bool { @rehearsal is none and @real.can_call_again() }

pub fn Sitting.next_day(self) -> Sitting {
  require @can_call_again()
  claim result.real == @real.next_day() and result.rehearsal is none and result.crib.is_empty()

  Sitting { real: @real.next_day() }
}

// A visit that has ended can be rehearsed from wherever the guest could still have moved.
pub fn Sitting.can_rehearse(self, turn: Int) -> Bool {
  visit = @current()
  visit.ending() is not none and 0 <= turn <= visit.turns.size and visit.up_to(turn).allows(:wait)
}

pub fn Sitting.rehearse(edit self, turn: Int) {
  require @can_rehearse(turn)
  claim @real == old @real
  claim @rehearsal is some(rehearsal)
    and rehearsal.turns == (old self).current().turns[..turn]
    and rehearsal.ending() is none

  @crib.clear()
  @rehearsal = @current().up_to(turn)
}

pub fn Sitting.can_take_back(self) -> Bool {
  @rehearsal is some(rehearsal) and not rehearsal.turns.is_empty()
}

pub fn Sitting.take_back(edit self) {
  require @can_take_back()
  spec before = (old self).current().turns
  claim @real == old @real
  claim @rehearsal is some(rehearsal) and rehearsal.turns == before[..before.size - 1]

  @rehearsal = @current().up_to(@current().turns.size - 1)
}

pub fn Sitting.stop_rehearsing(edit self) {
  claim @real == old @real and @rehearsal is none

  @rehearsal = none
}

pub fn Sitting.can_try_for_real(self) -> Bool { @rehearsal?.ending() == :agreed }

// A new visit on the same errand, with all the rehearsal's moves as its crib. It opens in the air
// that the rehearsal did, even on a next day, or the same moves wouldn't go the same way.
pub fn Sitting.for_real(self) -> Sitting {
  require @can_try_for_real()
  claim result.real == Visit(@real.errand, carried: @current().carried) and result.rehearsal is none
  claim result.crib == @current().moves()

  Sitting { real: @real.up_to(0), crib: @current().moves() }
}

pub fn Sitting.bookmark(self) -> Bookmark {
  Bookmark { ..Bookmark.of(@real), rehearsal: @rehearsal.map(visit => visit.moves()), crib: @crib }
}

pub fn Sitting.resume(bookmark: Bookmark) -> Sitting {
  real = bookmark.resume()
  if real.ending() is none { return Sitting { real, crib: bookmark.crib } }
  rehearsal = bookmark.rehearsal.map(moves => replay(real.errand, moves, carried: real.carried))
  Sitting { real, rehearsal }
}
