import ./scripts { played }

test "seals add up over several tries, and each is kept once" {
  var diary = Diary {}
  diary.record(played(:sugar, "you me, you gift, wait, me"))
  diary.record(played(:sugar, "you me, you gift, wait, me"))
  diary.record(played(:sugar, "you me danger"))
  expect diary.awards.size == 2 and diary.seals(:sugar) == [:agreed, :brisk]
  diary.record(played(:sugar, "wait, you me not, you me danger, right window, you, me gift"))
  expect diary.seals(:sugar) == Seal.all and diary.seals(:jam).is_empty()
}

test "a phrase is collected when it's smelled, and not when it's meant" {
  var diary = Diary {}
  diary.record(played(:mushrooms, "wait, me danger not"))
  expect Phrase.all.filter(phrase => diary.has_smelled(phrase)) == [:threat]
}

test "a saved visit comes back the same" (
  errand: Errand,
  carried: List<Remnant>,
  moves: List<Move>,
  has_left: Bool,
) {
  var visit = replay(errand, moves, carried: carried)
  if has_left { visit.leave() }
  expect json.decode<Bookmark>(json.encode(Bookmark.of(visit))).resume() == visit
}

test "phrases add up over several visits, and each is kept once" {
  var diary = Diary {}
  diary.record(played(:sugar, "you me"))
  diary.record(played(:mushrooms, "me danger not"))
  diary.record(played(:jam, "you me"))
  diary.record(Visit(:treaty))
  expect diary.smelled.map(mix => mix.spelling()) == ["you + me", "me + danger"]
}
