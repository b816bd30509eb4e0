const door = Spot { x: 400, y: 200 }
const nose = Spot { x: 800, y: 200 }
const first_remark = Source { speaker: :guest, turn: 1 }

fn resting(scent: Scent, strength: Strength, source: Source = first_remark) -> Cloud {
  Cloud { scent, source, center: nose, goal: nose, strength }
}

// What the nose smells on each of the next turns.
fn whiffs(start: List<Cloud>, turns: Int, windows: Windows = Windows {}) -> List<Text> {
  var air = copy start, smelled = List<Text>()
  for _ in 0..turns {
    air = drift(air, windows)
    smelled.push(smell(air, nose).spelling())
  }

  smelled
}

test "an apology from across the room arrives as a threat, and leaves as a refusal" {
  air = uncork(Mix.of([:me, :danger, :denial]), first_remark, door, nose)
  expect whiffs(air, 8)
    == ["me + danger", "me + danger + not", "not", "not", "not", "not", "not", ""]
}

test "the scents fade at five different rates" {
  air = drift(drift(Scent.all.map(scent => resting(scent, 100)), Windows {}), Windows {})
  expect air.map(cloud => Int(cloud.strength)) == [16, 27, 38, 30, 64]
}

test "a scent counts at the threshold, and not just below it" {
  expect smell([resting(:gift, 20), resting(:you, 19)], nose) == Mix { gift: true }
}

test "two faint clouds add up, though one is the host's own" {
  sigh = Source { speaker: :host, turn: 2 }
  air = [resting(:denial, 8), resting(:denial, 12, source: sigh), resting(:me, 19)]
  expect smell(air, nose) == Mix { denial: true }
  expect sources(air, :denial, nose) == [sigh, first_remark]
  expect sources(air, :denial, door).is_empty()
}

test "a cloud has three quarters of its strength halfway to its edge" {
  expect resting(:you, 80).level_at(Spot { x: 725, y: 200 }) == 60
}

test "the host's heavy answers are slow to leave its own nose" {
  air = uncork(Mix.of([:you, :gift, :denial]), Source { speaker: :host, turn: 1 }, nose, door)
  expect whiffs(air, 3) == ["gift + not", "not", ""]
}

test "an open window drags a cloud toward it, and clears it sooner" {
  windows = Windows { is_right_open: true }
  cloud = Cloud {
    ..resting(:denial, 100),
    center: Spot { x: 750, y: 200 },
    goal: Spot { x: 750, y: 200 },
  }

  expect cloud.drifted(windows).center == Spot { x: 750, y: 140 }
  expect cloud.drifted(Windows { is_left_open: true }).center == Spot { x: 695, y: 178 }

  // On the second turn its strength is 30, and it's 120 from the nose with a radius of 200: 19.
  expect whiffs([resting(:denial, 100)], 2, windows: windows) == ["not", ""]
}

test "any air clears in the end" (clouds: List<Cloud>, windows: Windows) {
  var air = copy clouds
  for _ in 0..14 { air = drift(air, windows) }
  expect air.is_empty()
}
