// Every set of scents, with what it means and what it does to the host.
import fields
import icons { Icon }
import extra/data_table
import widgets/dialog
import ../game
import ../narration { signed }
import ../rules/host { usual_answer }
import ../rules/language { Phrase }
import ./words { Chips, Quote }

data Entry { phrase: Phrase, scents: Text, meaning: Text, trust: Int, answer: Text, smelled: Bool }
pub Entry is fields.Fields

fn entry_for(phrase: Phrase) -> Entry {
  Entry {
    phrase,
    scents: phrase.mix().spelling(),
    meaning: phrase.words,
    trust: phrase.warmth,
    answer: usual_answer(phrase).words,
    smelled: game.diary.has_smelled(phrase),
  }
}

pub view Phrasebook() {
  // All the phrases fit on one page.
  var query = data_table.Query { page_size: 50 }

  live entries = Phrase.all.filter(phrase => phrase != :silence).map(phrase => entry_for(phrase))
  live columns = [
    data_table.column("scents", "Scents"),
    data_table.column("meaning", "Meaning"),
    data_table.column("trust", "Trust", numeric: true, searchable: false),
    data_table.column("answer", "Usual answer", searchable: false),
    data_table.column("smelled", "Smelled", searchable: false),
  ]
  live table = data_table.table(
    @entries,
    entry => entry.scents,
    @columns,
    query: @query,
    on.query: @query = value,
  )

  <dialog.Dialog class="folio" aria-label="Phrasebook" on.close={game.close_sheet()}>
    <header>
      <hgroup>
        <h2 tabindex="-1" autofocus>"Phrasebook"</h2>
        <p>
          "A kind phrase wins trust once in a visit, but not while Osmund refuses it as your last point. An unkind one costs it every time, unless it's your next point."
        </p>
      </hgroup>
      <data_table.Search table={@table} label="Search the phrases"/>
    </header>
    <data_table.Table table={@table} label="Phrases" class="phrases">
      view cell(entry, field) { <Cell entry={entry} field={field}/> }
    </data_table.Table>
    <footer>
      <p class="collected">
        "Osmund has smelled {@entries.count(entry => entry.smelled)} of {@entries.size}."
      </p>
      <button on.click={game.close_sheet()}>"Close"</button>
    </footer>
  </dialog.Dialog>
}

view Cell(entry: Entry, field: Text) {
  match field {
    "scents" => <Chips mix={entry.phrase.mix()}/>
    "meaning" => <span class="literal"><Quote phrase={entry.phrase}/></span>
    "trust" => <span class.gain={entry.trust > 0} class.loss={entry.trust < 0}>
      {signed(entry.trust)}
    </span>
    "answer" => <span class="muted"><Quote phrase={usual_answer(entry.phrase)}/></span>
    else => if entry.smelled {
      <Icon name={icons.check}/><span class="sr-only">"Yes"</span>
    }
  }
}
