// The panel beside the room: why the guest has come, how it's going, and what's at the host's nose.
import icons { Icon }
import ../game
import ../narration { title }
import ../rules/air { full_strength, threshold }
import ../rules/host { Point, full_trust }
import ../rules/scents { Scent }
import ../stories { story }
import ./words { Chip, Saying }

pub view Briefing() {
  live errand = game.told.errand

  <section class="briefing" aria-label="Your errand">
    <h2>{title(game.told)}</h2>
    <p class="opening">{story(@errand).opening}</p>
    if not @errand.agenda().points.is_empty() {
      <h3>"Get these across, in order"</h3>
      <ol class="points">
        for i, point in @errand.agenda().points key i { <Task point={point} position={i}/> }
      </ol>
    }
    <p class="tip"><Icon name={icons.lightbulb}/><span>{story(@errand).tip}</span></p>
  </section>
}

view Task(point: Point, position: Int) {
  live points_made = game.told.now().mind.points_made

  <li
    class.done={position < @points_made}
    aria-current={if position == @points_made { "step" } else { "false" }}
  >
    <span class="mark">
      if position < @points_made {
        <Icon name={icons.check}/>
        <span class="sr-only">"Done: "</span>
      } else {
        "{position + 1} "
      }
    </span>
    <span class="task">{point.task}</span>
    <span class="phrase"><Saying mix={point.phrase.mix()}/></span>
  </li>
}

pub view Gauges() {
  <section class="gauges" aria-label="Osmund">
    <TrustMeter/>
    <h3>"At Osmund's nose" <small>" counts from {threshold}"</small></h3>
    <ul class="levels">
      for scent in Scent.all {
        <Level scent={scent} level={game.told.level_at_nose(scent)}/>
      }
    </ul>
  </section>
}

view TrustMeter() {
  live trust = game.told.now().mind.trust
  live needed = game.told.errand.agenda().trust_needed

  <h3 class="standing">
    "Trust {@trust}"
    if @needed > 0 { <small>" needs {@needed} to agree"</small> }
  </h3>
  <div class="trust" aria-hidden="true">
    for pip in 1..=full_trust {
      <span class.filled={pip <= @trust} class.needed={pip == @needed}></span>
    }
  </div>
}

view Level(scent: Scent, level: Int) {
  <li class="scent-{scent.name}" class.strong={level >= threshold}>
    <Chip scent={scent}/>
    <span class="track" style.--threshold="{threshold}%">
      <span style.width="{min(level, full_strength)}%"></span>
    </span>
    <span class="number">" {level}"</span>
  </li>
}
