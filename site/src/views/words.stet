// How scents and phrases are written, wherever they appear.
import ../rules/language { Phrase }
import ../rules/scents { Mix, Scent }

pub view Chip(scent: Scent) {
  <span class="chip scent-{scent.name}">{scent.word()}</span>
}

pub view Chips(mix: Mix) {
  <span class="chips">
    for scent in mix.scents() {
      <Chip scent={scent}/>
      " "
    }
  </span>
}

pub view Quote(phrase: Phrase) {
  <span class="quote">{quoted(phrase)}</span>
}

pub fn quoted(phrase: Phrase) -> Text { "“{phrase.words}”" }
