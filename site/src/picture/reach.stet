// Traces the edge of the area in which a scent is strong enough, like a contour on a map. It asks
// the rules for the level at each corner of a grid, and guesses in between.
import ../rules/air { Cloud, level, threshold }
import ../rules/room { Spot, depth, width }
import ../rules/scents { Scent }
import ./stage { Point, in_air }

const cell = 20

pub data Segment { from: Point, to: Point }

data Sample { point: Point, excess: F64 }

// This is marching squares: the line crosses each side of a cell whose two ends disagree. The
// grid has a corner at the nose, so that's inside the line just when it smells the scent.
pub fn trace_reach(air: [Cloud], scent: Scent, nose: Spot) -> List<Segment> {
  columns = grid_lines(width, nose.x)
  var segments = List<Segment>()
  var upper = sample_row(air, scent, columns, 0)
  for y in grid_lines(depth, nose.y)[1..] {
    lower = sample_row(air, scent, columns, y)
    for i in 1..lower.size {
      points = crossings([upper[i - 1], upper[i], lower[i], lower[i - 1]])
      for pair in points.chunks(2) { segments.push(Segment { from: pair[0], to: pair[1] }) }
    }

    upper = lower
  }

  segments
}

// The lines go from 0 to `end`, a cell apart, with one more at `through` if none is there.
fn grid_lines(end: Int, through: Int) -> List<Int> {
  lines = List.filled_by(end / cell + 1, i => i * cell)
  if lines.has(through) { lines } else { (lines + [through]).sorted() }
}

fn sample_row(air: [Cloud], scent: Scent, columns: [Int], y: Int) -> List<Sample> {
  columns.map(x => {
    spot = Spot { x, y }

    // Levels are whole numbers, so the half keeps the line off the samples themselves.
    Sample { point: in_air(spot), excess: F64(level(air, scent, spot) - threshold) + 0.5 }
  })
}

fn crossings(corners: [Sample]) -> List<Point> {
  var points = List<Point>()
  for i, start in corners {
    end = corners[(i + 1) % corners.size]
    if (start.excess > 0.0) != (end.excess > 0.0) {
      points.push(start.point.blend(end.point, start.excess / (start.excess - end.excess)))
    }
  }

  points
}
