// Finds a rehearsal's hint, by trying every run of one or two moves.
import ./host { Mind }
import ./language { Phrase }
import ./turn { Move }
import ./visit { Visit }

// What a hint is for. The first of them that some run can reach is chosen.
pub type Aim = point | trust

// One or two moves, and the host's mind after them.
pub data Run { first: Move, second: Move?, mind: Mind }

pub data Hint { aim: Aim, run: Run }

pub fn hint_for(visit: Visit) -> Hint? {
  // The run can be played, and does what the hint says.
  claim if result is some(hint) { does_as_it_says(visit, hint) }

  now = visit.now().mind
  (short, long) = (short_runs(visit), long_runs(visit))
  best(:point, now, short)
    else best(:point, now, long)
    else best(:trust, now, short)
    else best(:trust, now, long)
}

spec fn does_as_it_says(visit: Visit, hint: Hint) -> Bool {
  (before, after) = (visit.now().mind, after_run(visit, hint.run).now().mind)
  is_allowed(visit, hint.run) and match hint.aim {
    :point => after.points_made > before.points_made
    :trust => after.trust > before.trust
  }
}

spec fn is_allowed(visit: Visit, run: Run) -> Bool {
  visit.allows(run.first)
    and (run.second is not some(second) or visit.after(run.first).allows(second))
}

spec fn after_run(visit: Visit, run: Run) -> Visit {
  if run.second is some(second) {
    visit.after(run.first).after(second)
  } else {
    visit.after(run.first)
  }
}

spec fn is_foreseen(visit: Visit, run: Run) -> Bool {
  is_allowed(visit, run) and run.mind == after_run(visit, run).now().mind
}

// Of the runs that reach the aim, it's the first that ends with the most trust.
fn best(aim: Aim, now: Mind, runs: [Run]) -> Hint? {
  claim if result is some(hint) {
    runs.has(hint.run) and match hint.aim {
      :point => hint.run.mind.points_made > now.points_made
      :trust => hint.run.mind.trust > now.trust
    }
  }

  reaching = runs.filter(run => match aim {
    :point => run.mind.points_made > now.points_made
    :trust => run.mind.trust > now.trust
  })

  Hint { aim, run: try reaching.max_by(run => run.mind.trust) }
}

fn short_runs(visit: Visit) -> List<Run> {
  claim every run in result { run.second is none and is_foreseen(visit, run) }

  moves_in_order(visit).filter_map(first => visit.forecast(first)
    .map(turn => Run { first, second: none, mind: turn.after.mind }))
}

fn long_runs(visit: Visit) -> List<Run> {
  claim every run in result { is_foreseen(visit, run) }

  short_runs(visit).flat_map(run => {
    short_runs(visit.after(run.first))
      .map(next => Run { ..run, second: next.first, mind: next.mind })
  })
}

// Fewer bottles come first, and then those that are nearer the start of the tray.
const remarks: List<Move> = Phrase.all
  .map(phrase => phrase.mix())
  .sorted_by(mix => (mix.size(), mix.scents().map(scent => Int(scent))))
  .map(mix => Move.say(mix))

// The moves that are tried, in the order that breaks a tie. Some of them may not be allowed.
fn moves_in_order(visit: Visit) -> List<Move> {
  now = visit.now()
  pauses: List<Move> = [:wait, now.step(-1, 0), now.step(1, 0), :swing(:left), :swing(:right)]
  pauses + remarks
}
