// The whole language, written out by hand as a player learns it. Saved diaries and visits rely on
// it staying the same, so a change to the language has to be made here too, on purpose.
import ./host { Agenda, Mind, react }
import ./language { meaning }
import ./scripts { mix_named }

// `trust` is what the phrase is worth, and `answer` has the scents of Osmund's usual answer.
pub data Entry { scents: Text, words: Text, trust: Int, answer: Text }

const page = """
                         | …                                   | 0  |
  you                    | You there!                          | 0  | me
  me                     | It's me.                            | 0  | you
  gift                   | Ooh, a present!                     | 0  | you
  danger                 | Danger!                             | -1 | danger
  not                    | No.                                 | 0  | you
  you me                 | We are friends.                     | +2 | you me
  you gift               | A gift for you.                     | +2 | you me
  you danger             | You are a menace.                   | -2 | me danger not
  you not                | Not you. Go away.                   | -1 | me
  me gift                | A gift for me, please.              | -1 | not
  me danger              | I am dangerous.                     | -2 | you not
  me not                 | It wasn't me.                       | 0  | you
  gift danger            | The gift is poison.                 | -1 | gift not
  gift not               | No presents.                        | 0  | me
  danger not             | All is well.                        | +1 | you me
  you me gift            | Let's trade.                        | +1 | gift
  you me danger          | We are enemies.                     | -3 | danger
  you me not             | We are not friends.                 | -2 | you danger
  you gift danger        | Have some poison.                   | -3 | you danger
  you gift not           | No gift for you.                    | -2 | you danger
  you danger not         | You are forgiven.                   | +1 | you me
  me gift danger         | Poison for me, please.              | -1 | not
  me gift not            | I want nothing for myself.          | +1 | you gift
  me danger not          | I meant no harm.                    | +2 | you danger not
  gift danger not        | The gift is safe.                   | +1 | me gift
  you me gift danger     | Let's poison each other.            | -2 | not
  you me gift not        | No deal.                            | -1 | you
  you me danger not      | Let there be peace between us.      | +3 | you me gift
  you gift danger not    | Your gift is definitely not poison. | -1 | gift danger
  me gift danger not     | Please don't poison me.             | -1 | me danger not
  you me gift danger not | Let's not poison each other.        | 0  | you me
  """

pub const entries: List<Entry> = page.lines().map(line => {
  cells = line.split('|').list().map(cell => cell.trim())
  trust = cells[2].to_int() else panic("the third column is a number")
  Entry { scents: cells[0], words: cells[1], trust, answer: cells[3] }
})

pub fn look_up(scents: Str) -> Entry {
  entries.first_where(entry => entry.scents == scents) else panic("{scents} isn't in the lexicon")
}

test "the lexicon has each of the 32 sets once" {
  expect entries.size == 32 and Set.of(entries.map(entry => mix_named(entry.scents))).size == 32
}

test "every set of scents has its words" {
  for entry in entries { expect meaning(mix_named(entry.scents)).words == entry.words }
}

test "every set of scents has its effect on trust, and its usual answer" {
  for entry in entries {
    heard = meaning(mix_named(entry.scents))
    reaction = react(Mind { trust: 5 }, Agenda { points: [], trust_needed: 0 }, heard)
    expect (entry.scents, reaction.mind.trust - 5) == (entry.scents, entry.trust)
    expect (entry.scents, reaction.answer.mix()) == (entry.scents, mix_named(entry.answer))
  }
}
