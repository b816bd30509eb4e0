// How scents and phrases are written, wherever they appear.
import ../narration { Slip, move_name, quoted }
import ../rules/language { Phrase, meaning }
import ../rules/scents { Mix, Scent }
import ../rules/turn { Move, Situation }

pub view Chip(scent: Scent) {
  <span class="chip scent-{scent.name}">{scent.word()}</span>
}

pub view Chips(mix: Mix) {
  <span class="chips">
    for scent in mix.scents() {
      <Chip scent={scent}/>
      " "
    }
  </span>
}

pub view Quote(phrase: Phrase) {
  <span class="quote">{quoted(phrase)}</span>
}

// A set of scents, with its literal meaning.
pub view Saying(mix: Mix) {
  <Quote phrase={meaning(mix)}/>
  " "
  <Chips mix={mix}/>
}

// A move that could be made in that room.
pub view NextMove(room: Situation, move: Move) {
  {move_name(room, move)}
  if move is :say(mix) { " " <Chips mix={mix}/> }
}

pub view Slips(slips: List<Slip>) {
  <ul class="slips">
    for slip in slips {
      <li><Chips mix={slip.scents}/>{slip.reason}</li>
    }
  </ul>
}
