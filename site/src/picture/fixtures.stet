// The parts of the parlor that change: the two windows, and the candle that times the visit.
import browser
import ../rules/room { Casement }
import ./brush { Pen, fill_box, fill_disc, fill_oval, fill_shape, glow, stroke_shape }
import ./stage { scatter, window_center, window_radius }

// `openness` goes from 0 for shut to 1 for wide open.
pub fn draw_window(pen: Pen, window: Casement, openness: F64, seconds: F64) {
  center = window_center(window)
  pen.save()
  pen.translate(center.x, center.y)
  glow(pen, "150 190 255", 0.07 + 0.16 * openness, 0.0, 0.0, 150.0)
  fill_disc(pen, "#54393a", 0.0, 0.0, window_radius + 9.0)
  draw_night(pen, window, seconds)
  for side in [-1.0, 1.0] { draw_pane(pen, side, openness) }
  if openness > 0.0 { draw_draft(pen, openness, seconds) }
  pen.restore()
}

fn draw_night(pen: Pen, window: Casement, seconds: F64) {
  fill_disc(pen, "#27407a", 0.0, 0.0, window_radius)
  for star in 0..12 {
    seed = star + 20 * Int(window)
    twinkle = 0.65 + 0.35 * (seconds * 1.5 + F64(seed)).sin()
    (x, y) = (78.0 * scatter(seed + 1) - 39.0, 56.0 * scatter(seed + 50) - 40.0)
    fill_disc(pen, "rgb(235 240 255 / {twinkle})", x, y, 1.2)
  }

  if window == :left {
    fill_shape(pen, "#f5ecc8", "M22 -38 a15 15 0 1 0 13 21 a13 13 0 0 1 -13 -21")
  }

  fill_shape(pen, "#162a45", "M-53 23 Q-25 10 0 26 T55 18 A58 58 0 0 1 -53 23")
}

// A pane swings on a hinge at the frame's edge, so it narrows and then comes out on the other side.
fn draw_pane(pen: Pen, side: F64, openness: F64) {
  half_disc = "M-58 -58 A58 58 0 0 1 -58 58 z"
  pen.save()
  pen.translate(side * window_radius, 0)
  pen.scale(side * (openness * 2.1).cos(), 1)
  fill_shape(pen, "rgb(90 110 140 / 0.42)", half_disc)
  stroke_shape(pen, "rgb(220 235 255 / 0.22)", 3.0, "M-46 -14 l18 -22 M-34 -12 l11 -13")
  stroke_shape(pen, "#7a5648", 5.0, "{half_disc} M-58 0 H0")
  pen.restore()
}

// Streaks of air that curl up from the room and out of the window.
fn draw_draft(pen: Pen, openness: F64, seconds: F64) {
  pen.set_line_dash([46.0, 400.0])
  for streak in 0..9 {
    progress = (seconds * 0.4 + scatter(streak + 3)).floor_mod(1.0)
    x = F64(streak - 4) * 58.0
    pen.line_dash_offset = -progress * 300.0
    color = "rgb(205 225 255 / {0.9 * openness * progress * (1.0 - progress)})"
    stroke_shape(pen, color, 1.6, "M{x} 230 C{x * 1.1} 120 {x * 0.2} 110 {x * 0.1} 0")
  }

  pen.set_line_dash(List<F64>())
}

// `left` is the share of the visit's turns that remain.
pub fn draw_candle(pen: Pen, left: F64, seconds: F64) {
  top = 227.0 - 3.0 - 32.0 * left
  fill_box(pen, "#efe1bf", 494.0, top, 12.0, 228.0 - top, corner: 2.0)
  fill_oval(pen, "#c9a05a", 500.0, 229.0, 13.0, 3.5)
  if left <= 0.0 { return }

  flicker = (seconds * 9.0).sin() * (seconds * 3.7).sin()
  glow(pen, "255 190 110", 0.24 + 0.02 * flicker, 500.0, top - 8.0, 210.0)
  fill_shape(
    pen,
    "#ffd98a",
    "M500 {top - 1.0} q-8 -5 {flicker * 1.5} -17 q7 12 {-flicker * 1.5} 17",
  )
}
