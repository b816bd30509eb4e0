// Shows what a click would do, before it's made.
import browser
import math { tau }
import ../rules/room { Spot }
import ../rules/turn { Move }
import ./brush { Pen, fill_oval, stroke_shape }
import ./stage { on_floor, window_center, window_radius }

const chalk = "rgb(240 194 116 / 0.85)"

pub fn draw_marker(pen: Pen, move: Move, guest: Spot) {
  match move {
    :walk(goal) => draw_footprints(pen, guest, guest.walked_toward(goal))
    :swing(window) => {
      center = window_center(window)
      pen.stroke_style = chalk
      pen.line_width = 3
      pen.begin_path()
      pen.arc(center.x, center.y, window_radius + 10.0, 0, tau)
      pen.stroke()
    }
    :say(_) | :wait => {}
  }
}

fn draw_footprints(pen: Pen, from: Spot, to: Spot) {
  (start, end) = (on_floor(from), on_floor(to))
  pen.set_line_dash([1.0, 10.0])
  stroke_shape(pen, chalk, 3.0, "M{start.x} {start.y} L{end.x} {end.y}")
  pen.set_line_dash(List<F64>())
  fill_oval(pen, "rgb(240 194 116 / 0.18)", end.x, end.y, 32.0, 15.0)
  fill_oval(pen, chalk, end.x - 3.0, end.y - 4.5, 10.0, 3.2)
  fill_oval(pen, chalk, end.x + 3.0, end.y + 4.5, 10.0, 3.2)
}
