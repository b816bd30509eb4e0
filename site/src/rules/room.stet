// The parlor's floor plan. The guest's end is at x = 0, and the wall with the windows is at y = 0.
import json { Json }

pub const width = 1000
pub const depth = 400

pub type Across = Int where 0 <= it <= width
pub type Along = Int where 0 <= it <= depth

pub data Spot { x: Across, y: Along }
pub Spot is Json

pub fn Spot.distance_squared(self, other: Spot) -> Int {
  claim result >= 0
  claim result == (@x - other.x).pow(2) + (@y - other.y).pow(2)

  (@x - other.x) * (@x - other.x) + (@y - other.y) * (@y - other.y)
}

// Where one gets to by going `length` in a straight line toward `goal`, without passing it.
pub fn Spot.toward(self, goal: Spot, length: u16) -> Spot {
  distance = @distance_squared(goal).isqrt()
  if distance <= length { return goal }
  Spot { x: @x + (goal.x - @x) * length / distance, y: @y + (goal.y - @y) * length / distance }
}

// The guest keeps to the rug, and so never stands on the host.
pub const rug_start = Spot { x: 100, y: 80 }
pub const rug_end = Spot { x: 580, y: 340 }

// How far the guest can walk in a turn.
pub const stride = 180

pub fn Spot.is_on_rug(self) -> Bool {
  rug_start.x <= @x <= rug_end.x and rug_start.y <= @y <= rug_end.y
}

pub fn nearest_on_rug(x: Int, y: Int) -> Spot {
  claim result.is_on_rug()

  Spot { x: x.clamp(rug_start.x, rug_end.x), y: y.clamp(rug_start.y, rug_end.y) }
}

// Where a turn of walking toward `goal` ends.
pub fn Spot.walked_toward(self, goal: Spot) -> Spot {
  claim result.is_on_rug()

  end = @toward(nearest_on_rug(goal.x, goal.y), stride)
  nearest_on_rug(end.x, end.y)
}

// The left window is at the guest's end of the room, and the right one is at the host's.
pub table Casement | x: Across {
  left             | 250
  right            | 750
}

pub Casement is Json

pub fn Casement.spot(self) -> Spot { Spot { x: @x, y: 0 } }

pub data Windows { is_left_open: Bool = false, is_right_open: Bool = false }

pub fn Windows.is_open(self, window: Casement) -> Bool {
  match window {
    :left => @is_left_open
    :right => @is_right_open
  }
}

pub fn Windows.toggled(self, window: Casement) -> Windows {
  match window {
    :left => Windows { ..self, is_left_open: not @is_left_open }
    :right => Windows { ..self, is_right_open: not @is_right_open }
  }
}
