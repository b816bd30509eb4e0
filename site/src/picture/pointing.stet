// What a click on the picture would do.
import ../rules/room { Casement, nearest_on_rug, rug_end, rug_start }
import ../rules/turn { Move }
import ./stage { Point, on_floor, squash, window_center, window_radius }

// The rug is drawn a little larger than the area that the guest's feet can be in.
pub const rug_margin = Point { x: 40.0, y: 19.0 }

pub fn move_at(point: Point) -> Move? {
  for window in Casement.all {
    if point.distance_to(window_center(window)) <= window_radius + 12.0 { return :swing(window) }
  }

  start = on_floor(rug_start) - rug_margin
  end = on_floor(rug_end) + rug_margin
  if not (start.x <= point.x <= end.x and start.y <= point.y <= end.y) { return none }
  along = (point.y - on_floor(rug_start).y) / squash + F64(rug_start.y)
  :walk(nearest_on_rug(point.x.round().to_int_clamped(), along.round().to_int_clamped()))
}
