import ../rules/air { Source }
import ../rules/scripts { played }
import ./stage { squash }

const middle = Spot { x: 500, y: 200 }

fn cloud_of(strength: Int) -> Cloud {
  Cloud {
    scent: :gift,
    source: Source { speaker: :guest, turn: 1 },
    center: middle,
    goal: middle,
    strength,
  }
}

test "one cloud's line is the circle on which it thins to the threshold" {
  segments = trace_reach([cloud_of(80)], :gift)
  expect segments.size > 40
  for segment in segments {
    offset = segment.from - in_air(middle)

    // 80 × (1 − d² / 150²) is 20 where d is 130.
    expect offset.x.hypot(offset.y / squash).is_near(130.0, 2.0)
  }
}

test "a faint cloud has no line unless another adds to it, and other scents have none" {
  expect trace_reach([cloud_of(19)], :gift).is_empty()
  expect not trace_reach([cloud_of(19), cloud_of(19)], :gift).is_empty()
  expect trace_reach([cloud_of(80)], :me).is_empty()
}

test "a scent that's only just smelled still has a line" {
  visit = played(:social_call, "not, wait, wait, wait, wait, wait, wait")
  turn = visit.turns[6]
  expect turn.smelled.denial and visit.level_at_nose(:denial) == 20
  expect not trace_reach(turn.air, :denial).is_empty()
}
