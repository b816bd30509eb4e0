import ../rules/room { Across, Along, Spot }

test "pointing at a spot on the rug walks toward that spot" (x: Across, y: Along) {
  spot = nearest_on_rug(x, y)
  expect move_at(on_floor(spot)) == :walk(spot)
}

test "the rug's border counts as its nearest spot" {
  expect move_at(Point { x: 615.0, y: 340.0 }) == :walk(Spot { x: 580, y: 80 })
}

test "a window swings, and the wall, the bare floor and the host do nothing" {
  expect move_at(Point { x: 250.0, y: 190.0 }) == :swing(:left)
  expect move_at(Point { x: 790.0, y: 170.0 }) == :swing(:right)
  for point in [
    Point { x: 500.0, y: 200.0 },
    Point { x: 700.0, y: 480.0 },
    Point { x: 940.0, y: 340.0 },
  ] {
    expect move_at(point) is none
  }
}
