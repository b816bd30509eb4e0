// Where the room's spots are in the picture. The room is seen from the front and a little above,
// and every cloud floats at the height of the host's nose.
import ../rules/room { Casement, Spot }

pub const width = 1080.0
pub const height = 560.0

// The room's depth is drawn this much shorter than its width.
pub const squash = 0.55

// How far the floor is below the clouds.
pub const nose_height = 90.0

pub const window_radius = 58.0

const back_of_air = 220.0

pub data Point { x: F64 = 0.0, y: F64 = 0.0 }
pub Point is vector

pub fn Point.distance_to(self, other: Point) -> F64 { (@x - other.x).hypot(@y - other.y) }

pub fn Point.blend(self, other: Point, share: F64) -> Point { self + (other - self) * share }

pub fn in_air(spot: Spot) -> Point {
  Point { x: F64(spot.x), y: back_of_air + F64(spot.y) * squash }
}

pub fn on_floor(spot: Spot) -> Point { in_air(spot) + Point { y: nose_height } }

pub fn window_center(window: Casement) -> Point { in_air(window.spot()) - Point { y: 28.0 } }

// A number from 0 to 1 that looks random, but is the same in every frame.
pub fn scatter(seed: Int) -> F64 { ((F64(seed) * 12.9898).sin() * 43758.5453).floor_mod(1.0) }
