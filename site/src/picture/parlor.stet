// The parts of Osmund's parlor that never move.
import browser
import ../rules/room { rug_end, rug_start }
import ./brush { Pen, fill_box, fill_disc, fill_oval, fill_shape, glow, stroke_shape }
import ./pointing { rug_margin }
import ./stage { height, on_floor, scatter, width }

const floor_line = 318.0

pub fn draw_parlor(pen: Pen) {
  draw_wall(pen)
  draw_floor(pen)
  draw_rug(pen)
  draw_door(pen)
  draw_shelves(pen)
  draw_roots(pen)
  draw_mushrooms(pen, 36.0, 528.0)
  draw_mushrooms(pen, 1030.0, 540.0)
  darken_corners(pen)
}

fn draw_wall(pen: Pen) {
  fill_box(pen, "#27263a", 0.0, 0.0, width, floor_line)
  for column in 0..28 {
    x = F64(column) * 40.0
    if column % 2 == 0 { fill_box(pen, "#2b2a40", x - 20.0, 0.0, 40.0, floor_line) }
    for row in 0..5 {
      y = F64(row * 56 + column % 2 * 28)
      fill_shape(pen, "#35344d", "M{x} {y} q6 7 0 15 q-6 -8 0 -15")
    }
  }

  fill_box(pen, "#33242a", 0.0, 266.0, width, floor_line - 266.0)
  for panel in 0..15 {
    fill_box(pen, "#2b1e25", F64(panel) * 74.0 + 6.0, 279.0, 62.0, 26.0, corner: 3.0)
  }

  fill_box(pen, "#4a3434", 0.0, 263.0, width, 7.0)
  fill_box(pen, "#1c141b", 0.0, floor_line - 6.0, width, 6.0)
}

fn draw_floor(pen: Pen) {
  var y = floor_line
  for plank in 0..10 {
    thickness = 17.0 + F64(plank) * 1.7
    fill_box(pen, "hsl(12 22% {16.0 + 3.0 * scatter(plank)}%)", 0.0, y, width, thickness + 1.0)
    stroke_shape(pen, "#1f151a", 1.2, "M0 {y} H{width}")
    for joint in 0..3 {
      x = (F64(joint) + scatter(plank * 3 + joint + 40)) * width / 3.0
      stroke_shape(pen, "#1f151a", 1.2, "M{x} {y} v{thickness}")
    }

    y += thickness
  }
}

fn draw_rug(pen: Pen) {
  start = on_floor(rug_start) - rug_margin
  size = on_floor(rug_end) + rug_margin - start
  (x, y, across, down) = (start.x, start.y, size.x, size.y)
  for tassel in 0..24 {
    stroke_shape(
      pen,
      "#7d6a58",
      2.0,
      "M{x - 9.0} {y + 6.0 + F64(tassel) * (down - 12.0) / 23.0} h{across + 18.0}",
    )
  }

  fill_box(pen, "#4b2737", x, y, across, down, corner: 6.0)
  fill_box(pen, "#73503f", x + 12.0, y + 9.0, across - 24.0, down - 18.0, corner: 3.0)
  fill_box(pen, "#3c2233", x + 15.0, y + 11.0, across - 30.0, down - 22.0, corner: 2.0)
  for diamond in 0..5 {
    middle = "M{x + across * (F64(diamond) + 0.75) / 5.5} {y + down / 2.0}"
    stroke_shape(pen, "#563240", 2.5, "{middle} m0 -56 l48 56 l-48 56 l-48 -56 z")
    fill_shape(pen, "#4b2c3c", "{middle} m0 -24 l21 24 l-21 24 l-21 -24 z")
  }
}

fn draw_door(pen: Pen) {
  fill_shape(pen, "#4a3434", "M20 318 V200 a62 62 0 0 1 124 0 V318 z")
  fill_shape(pen, "#27423f", "M29 318 V200 a53 53 0 0 1 106 0 V318 z")
  stroke_shape(pen, "#1d3331", 2.0, "M55 157 V316 M82 149 V316 M109 157 V316")
  stroke_shape(pen, "#17181f", 5.0, "M31 205 h34 M31 285 h34")
  fill_disc(pen, "#c9a05a", 121.0, 246.0, 5.0)
}

// Osmund keeps its letters in jars.
fn draw_shelves(pen: Pen) {
  for shelf, y in [168.0, 232.0] {
    fill_box(pen, "#54393a", 385.0, y, 230.0, 7.0, corner: 2.0)
    fill_shape(pen, "#3d2a2e", "M402 {y + 7.0} h8 v14 z M598 {y + 7.0} h-8 v14 z")
    for place in 0..7 {
      // The candle stands in the middle of the lower shelf.
      if place != 3 {
        draw_jar(pen, 404.0 + F64(place) * 32.0, y, shelf * 7 + place)
      }
    }
  }
}

fn draw_jar(pen: Pen, x: F64, base: F64, seed: Int) {
  tall = 20.0 + 17.0 * scatter(seed + 5)
  wide = 16.0 + 9.0 * scatter(seed + 31)
  fill_box(pen, "#8a6c4e", x - 5.0, base - tall - 5.0, 10.0, 7.0, corner: 1.5)
  fill_box(
    pen,
    "hsl({360.0 * scatter(seed + 77)} 22% 35%)",
    x - wide / 2.0,
    base - tall,
    wide,
    tall,
    corner: 5.0,
  )
  fill_box(pen, "#a39884", x - 5.0, base - tall * 0.58, 10.0, 7.0, corner: 1.0)
}

fn draw_roots(pen: Pen) {
  fill_shape(pen, "#17121c", "M0 0 H1080 V170 C1040 50 900 16 540 14 C180 16 40 50 0 170 z")
  for root in 0..22 {
    x = (F64(root) + scatter(root + 9)) * width / 22.0
    drop = 26.0 + 30.0 * scatter(root + 60) + ((x - 540.0) / 60.0).powi(2)
    bend = 44.0 * scatter(root + 90) - 22.0
    stroke_shape(
      pen,
      "#17121c",
      3.5,
      "M{x} 0 c{bend} {drop * 0.5} {-bend} {drop * 0.7} {bend * 0.3} {drop}",
    )
  }
}

fn draw_mushrooms(pen: Pen, x: F64, y: F64) {
  glow(pen, "190 220 200", 0.13, x, y - 20.0, 70.0)
  for (shift, size) in [(0.0, 1.0), (-20.0, 0.6), (21.0, 0.75)] {
    (left, top) = (x + shift * 1.2, y - 36.0 * size)
    stroke_shape(pen, "#9c9684", 6.0 * size, "M{x + shift} {y} L{left} {top}")
    fill_shape(
      pen,
      "#7f9f96",
      "M{left - 17.0 * size} {top} a{17.0 * size} {15.0 * size} 0 0 1 {34.0 * size} 0 z",
    )
    fill_oval(pen, "#c9dccb", left - 5.0 * size, top - 8.0 * size, 3.0 * size, 2.0 * size)
  }
}

fn darken_corners(pen: Pen) {
  shade = pen.create_radial_gradient(540, 290, 260, 540, 290, 680)
  shade.add_color_stop(0, "rgb(12 8 20 / 0)")
  shade.add_color_stop(1, "rgb(12 8 20 / 0.6)")
  pen.fill_style = shade
  pen.fill_rect(0, 0, width, height)
}
