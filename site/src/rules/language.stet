// The language of scents. Each of the 32 sets of scents is one phrase, whoever made it and
// whenever.
import ./scents { Mix, Scent }

// The phrases are listed as if counting in binary, where you is 1, me is 2, gift is 4, danger is 8
// and not is 16. `warmth` is what the phrase does to the host's trust.
pub table Phrase   | words: Str                            | warmth: Int {
  silence          | "…"                                   | 0
  you_there        | "You there!"                          | 0
  its_me           | "It's me."                            | 0
  friends          | "We are friends."                     | 2
  present          | "Ooh, a present!"                     | 0
  offer            | "A gift for you."                     | 2
  request          | "A gift for me, please."              | -1
  trade            | "Let's trade."                        | 1

  alarm            | "Danger!"                             | -1
  menace           | "You are a menace."                   | -2
  threat           | "I am dangerous."                     | -2
  enemies          | "We are enemies."                     | -3
  warning          | "The gift is poison."                 | -1
  poison_offer     | "Have some poison."                   | -3
  poison_request   | "Poison for me, please."              | -1
  poison_trade     | "Let's poison each other."            | -2

  no               | "No."                                 | 0
  go_away          | "Not you. Go away."                   | -1
  excuse           | "It wasn't me."                       | 0
  not_friends      | "We are not friends."                 | -2
  no_presents      | "No presents."                        | 0
  no_offer         | "No gift for you."                    | -2
  modesty          | "I want nothing for myself."          | 1
  no_trade         | "No deal."                            | -1

  all_clear        | "All is well."                        | 1
  pardon           | "You are forgiven."                   | 1
  apology          | "I meant no harm."                    | 2
  peace            | "Let there be peace between us."      | 3
  wholesome        | "The gift is safe."                   | 1
  suspicious_offer | "Your gift is definitely not poison." | -1
  plea             | "Please don't poison me."             | -1
  truce            | "Let's not poison each other."        | 0
}

// The literal meaning of a set of scents.
pub fn meaning(mix: Mix) -> Phrase {
  claim result.mix() == mix

  Phrase.all[
    bit(mix.you, 1) + bit(mix.me, 2) + bit(mix.gift, 4) + bit(mix.danger, 8) + bit(mix.denial, 16)
  ]
}

fn bit(is_set: Bool, value: u8) -> Int {
  if is_set { value } else { 0 }
}

// The scents that say this phrase.
pub fn Phrase.mix(self) -> Mix {
  row = Int(self)
  Mix {
    you: row % 2 == 1,
    me: row / 2 % 2 == 1,
    gift: row / 4 % 2 == 1,
    danger: row / 8 % 2 == 1,
    denial: row / 16 == 1,
  }
}

// Every phrase can be smelled, and no two phrases smell alike.
claim every phrase: Phrase { meaning(phrase.mix()) == phrase }

// Danger that isn't denied always gives offense, and a kindness is never still one with "not"
// added.
claim every mix: Mix {
  if mix.danger and not mix.denial { meaning(mix).warmth < 0 }
}

claim every mix: Mix {
  if meaning(mix).warmth > 0 and not mix.denial { meaning(Mix { ..mix, denial: true }).warmth < 0 }
}

// The same scents have the same meaning, in any order and however often each is repeated.
pub proof fn only_the_set_matters(first: [Scent], second: [Scent]) {
  require every scent: Scent { first.has(scent) == second.has(scent) }
  claim meaning(Mix.of(first)) == meaning(Mix.of(second))
}
