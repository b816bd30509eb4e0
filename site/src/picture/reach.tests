import random
import ../rules/air { Source, smell }
import ../rules/host { Mind }
import ../rules/scripts { played }
import ./stage { squash }

const middle = Spot { x: 500, y: 200 }

fn cloud_of(strength: Int) -> Cloud {
  Cloud {
    scent: :gift,
    source: Source { speaker: :guest, turn: 1 },
    center: middle,
    goal: middle,
    strength,
  }
}

test "one cloud's line is the circle on which it thins to the threshold" {
  segments = trace_reach([cloud_of(80)], :gift, middle)
  expect segments.size > 40
  for segment in segments {
    offset = segment.from - in_air(middle)

    // 80 × (1 − d² / 150²) is 20 where d is 130.
    expect offset.x.hypot(offset.y / squash).is_near(130.0, 2.0)
  }
}

test "a faint cloud has no line unless another adds to it, and other scents have none" {
  expect trace_reach([cloud_of(19)], :gift, middle).is_empty()
  expect not trace_reach([cloud_of(19), cloud_of(19)], :gift, middle).is_empty()
  expect trace_reach([cloud_of(80)], :me, middle).is_empty()
}

test "a scent that's only just smelled still has a line" {
  visit = played(:social_call, "not, wait, wait, wait, wait, wait, wait")
  turn = visit.turns[6]
  expect turn.smelled.denial and visit.level_at_nose(:denial) == 20
  expect not trace_reach(turn.air, :denial, turn.nose()).is_empty()
}

// A point is inside a closed line if a ray from it crosses the line an odd number of times.
fn is_inside(point: Point, line: [Segment]) -> Bool {
  crossed = line.count(segment => {
    (from, to) = (segment.from, segment.to)
    (from.y > point.y) != (to.y > point.y)
      and from.x + (to.x - from.x) * (point.y - from.y) / (to.y - from.y) < point.x
  })

  crossed % 2 == 1
}

test "the trunk is inside a scent's line just when it smells that scent" (seed: u32) {
  var dice = random.new(seed)
  nose = Mind { trust: dice.below(11) }.spot()

  var air = List.filled_by(1 + dice.below(3), _ => Cloud {
    ..cloud_of(5),
    center: Spot { x: nose.x - 60 + dice.below(121), y: nose.y - 60 + dice.below(121) },
    radius: 150 + dice.below(151),
  })

  // The hard cases are the last strength that isn't smelled, and the first that is.
  while not smell(air, nose).gift { air[0].strength += 1 }
  expect is_inside(in_air(nose), trace_reach(air, :gift, nose))
  air[0].strength -= 1
  expect not is_inside(in_air(nose), trace_reach(air, :gift, nose))
}
