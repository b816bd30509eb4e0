const agenda = Agenda {
  points: [
    Point { task: "Warn", phrase: :warning, answer: :alarm },
    Point { task: "Ask", phrase: :request, answer: :offer },
  ],
  trust_needed: 6,
}

test "a kindness counts once" {
  first = react(Mind { trust: 3 }, agenda, :friends)
  expect first.feeling == :pleased and first.mind.trust == 5
  second = react(first.mind, agenda, :friends)
  expect second.feeling == :unmoved and second.mind.trust == 5
}

test "an offense counts every time, until there's no trust left" {
  first = react(Mind { trust: 3 }, agenda, :threat)
  expect first.feeling == :offended and first.mind.trust == 1 and first.answer == :go_away
  expect react(first.mind, agenda, :threat).mind.trust == 0
}

test "bad news does no harm in its turn" {
  expect react(Mind { trust: 3 }, agenda, :warning)
    == Reaction { feeling: :convinced, answer: :alarm, mind: Mind { trust: 3, points_made: 1 } }
}

test "a request that comes too early is just rude" {
  reaction = react(Mind { trust: 9 }, agenda, :request)
  expect reaction.feeling == :offended and reaction.mind == Mind { trust: 8 }
}

test "the last point needs enough trust" {
  wary = Mind { trust: 5, points_made: 1 }
  expect react(wary, agenda, :request)
    == Reaction { feeling: :unconvinced, answer: :no, mind: wary }
  expect react(Mind { ..wary, trust: 6 }, agenda, :request).feeling == :convinced
}

test "a kind last point that's refused still wins its trust once it's taken" {
  making_up = Agenda {
    points: [Point { task: "Make up", phrase: :friends, answer: :friends }],
    trust_needed: 6,
  }

  refused = react(Mind { trust: 5 }, making_up, :friends).mind
  warmed = react(refused, making_up, :pardon).mind
  expect refused.trust == 5 and warmed.trust == 6
  expect react(warmed, making_up, :friends).mind.trust == 8
}

test "the host stands closer to a guest that it trusts" {
  expect Mind { trust: 0 }.spot().x == 850 and Mind { trust: 10 }.spot().x == 730
}
