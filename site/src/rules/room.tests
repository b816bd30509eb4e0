test "going toward a spot follows a straight line, and stops there" {
  start = Spot { x: 100, y: 0 }
  goal = Spot { x: 500, y: 300 }
  expect start.toward(goal, 100) == Spot { x: 180, y: 60 }
  expect goal.toward(start, 100) == Spot { x: 420, y: 240 }
  expect start.toward(goal, 900) == goal
}

test "a walk is never much more than a stride" (x: Across, y: Along, goal: Spot) {
  start = nearest_on_rug(x, y)
  expect start.walked_toward(goal).distance_squared(start).isqrt() <= stride + 1
}

test "a walk toward the host ends at the edge of the rug" {
  expect Spot { x: 500, y: 200 }.walked_toward(Spot { x: 800, y: 200 }) == Spot { x: 580, y: 200 }
}

test "each window opens and shuts by itself" {
  windows = Windows {}.toggled(:right)
  expect windows.is_open(:right) and not windows.is_open(:left)
  expect windows.toggled(:left).toggled(:right) == Windows { is_left_open: true }
}
