import ./scents { Mix, Scent }

fn words_for(scents: [Scent]) -> Text { meaning(Mix.of(scents)).words }

test "the scents spell what a reader would guess" {
  expect words_for([]) == "…"
  expect words_for([:you, :me]) == "We are friends."
  expect words_for([:you, :gift]) == "A gift for you."
  expect words_for([:me, :gift]) == "A gift for me, please."
  expect words_for([:me, :danger]) == "I am dangerous."
  expect words_for([:me, :danger, :denial]) == "I meant no harm."
  expect words_for([:you, :gift, :denial]) == "No gift for you."
  expect words_for([:denial, :danger, :me, :you]) == "Let there be peace between us."
}

test "a phrase mentions poison just when a gift is dangerous" (phrase: Phrase) {
  mix = phrase.mix()
  is_about_poison = phrase.words.lower_ascii().contains("poison") or phrase == :wholesome
  expect is_about_poison == (mix.gift and mix.danger)
}

test "no two phrases have the same words" {
  expect Set.of(Phrase.all.map(phrase => Text(phrase.words))).size == 32
}

test "a set is spelled in one order, with the fifth scent as not" {
  expect Mix.of([:denial, :me, :danger, :me]).spelling() == "me + danger + not"
}

test "toggling a scent changes that scent alone" (mix: Mix, scent: Scent, other: Scent) {
  expect (mix.toggled(scent).has(other) == mix.has(other)) == (scent != other)
}
