import ./scripts { played }

test "a visit is brisk up to its par, and cherished only with full trust" {
  expect seals_for(played(:sugar, "wait, you me, you gift, wait, me")) == [:agreed, :brisk]
  expect seals_for(played(:sugar, "wait, wait, you me, you gift, wait, me")) == [:agreed]
  expect seals_for(played(:sugar, "you me not, you me danger, right window, you, me gift"))
    == Seal.all
}

test "there are no seals without an agreement" {
  visit = played(:social_call, "you me, wait, wait, you gift")
  expect visit.now().mind.trust == 10 and seals_for(visit).is_empty()
}
