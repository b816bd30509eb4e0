// Traces the edge of the area in which a scent is strong enough, like a contour on a map. It asks
// the rules for each level, so a trunk that's inside the line smells that scent.
import ../rules/air { Cloud, level, threshold }
import ../rules/room { Spot, depth, width }
import ../rules/scents { Scent }
import ./stage { Point, in_air }

const cell = 20

pub data Segment { from: Point, to: Point }

data Sample { point: Point, excess: F64 }

// This is marching squares: the line crosses each side of a cell whose two ends disagree.
pub fn trace_reach(air: [Cloud], scent: Scent) -> List<Segment> {
  var segments = List<Segment>()
  var upper = sample_row(air, scent, 0)
  for row in 1..=depth / cell {
    lower = sample_row(air, scent, row * cell)
    for i in 1..lower.size {
      points = crossings([upper[i - 1], upper[i], lower[i], lower[i - 1]])
      for pair in points.chunks(2) { segments.push(Segment { from: pair[0], to: pair[1] }) }
    }

    upper = lower
  }

  segments
}

fn sample_row(air: [Cloud], scent: Scent, y: Int) -> List<Sample> {
  List.filled_by(width / cell + 1, column => {
    spot = Spot { x: column * cell, y }

    // Levels are whole numbers, so the half keeps the line off the samples themselves.
    Sample { point: in_air(spot), excess: F64(level(air, scent, spot) - threshold) + 0.5 }
  })
}

fn crossings(corners: [Sample]) -> List<Point> {
  var points = List<Point>()
  for i, start in corners {
    end = corners[(i + 1) % corners.size]
    if (start.excess > 0.0) != (end.excess > 0.0) {
      points.push(start.point.blend(end.point, start.excess / (start.excess - end.excess)))
    }
  }

  points
}
