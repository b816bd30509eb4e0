// Draws the guest. The origin is between the feet.
import browser
import ../rules/scents { Mix }
import ./brush { Pen, fill_box, fill_disc, fill_oval, fill_shape, glow, stroke_shape, tint }
import ./frame { GuestPose }

const coat = "#c9b79a"
const skin = "#c98f6c"

pub fn draw_guest(pen: Pen, pose: GuestPose, seconds: F64) {
  swing = pose.stepping * (seconds * 13.0).sin()
  pen.save()
  pen.translate(pose.feet.x, pose.feet.y)
  fill_oval(pen, "rgb(10 6 14 / 0.45)", 0.0, 1.0, 34.0, 8.0)
  for side in [-1.0, 1.0] {
    stroke_shape(pen, "#1f1a28", 8.0, "M{side * 7.0} -34 L{side * (8.0 + 9.0 * swing)} -3 h7")
  }

  pen.translate(0, (seconds * 1.9).sin() - 3.0 * swing.abs())
  draw_coat(pen)
  draw_head(pen)
  draw_arm(pen, pose.pouring, pose.bottles)
  pen.restore()
}

fn draw_coat(pen: Pen) {
  fill_shape(pen, coat, "M-13 -98 Q0 -104 13 -98 Q22 -66 26 -30 Q0 -22 -27 -30 Q-23 -66 -13 -98")
  for button in 0..3 {
    fill_disc(pen, "#54393a", 11.0 + F64(button) * 1.5, -62.0 + F64(button) * 12.0, 1.8)
  }

  stroke_shape(pen, "#6b4636", 3.5, "M9 -97 L-19 -58")
  fill_box(pen, "#7d523c", -35.0, -60.0, 29.0, 22.0, corner: 5.0)
  fill_box(pen, "#654030", -35.0, -60.0, 29.0, 10.0, corner: 4.0)
  stroke_shape(pen, "#3f7068", 8.0, "M-11 -99 Q1 -94 12 -99 M-11 -99 q-10 4 -14 15")
}

fn draw_head(pen: Pen) {
  fill_disc(pen, "#3a2630", -4.0, -117.0, 17.0)
  fill_disc(pen, skin, 3.0, -117.0, 15.0)
  fill_disc(pen, skin, 18.0, -115.0, 3.5)
  fill_disc(pen, "#231d2b", 10.0, -119.0, 1.9)
  stroke_shape(pen, "#7a4438", 1.5, "M8 -109 q3 2 6 0")
  fill_shape(pen, "#3f7068", "M-16 -128 q0 -23 17 -23 q16 0 16 23 z")
  stroke_shape(pen, "#d3a56e", 3.5, "M-14 -133 h29")
  fill_oval(pen, "#356058", 1.0, -128.0, 29.0, 4.5)
}

fn draw_arm(pen: Pen, raised: F64, bottles: Mix) {
  (x, y) = (20.0 + 16.0 * raised, -60.0 - 20.0 * raised)
  stroke_shape(pen, "#b3a084", 10.0, "M1 -88 Q{4.0 + 12.0 * raised} -66 {x - 3.0} {y}")
  held = bottles.scents()
  for i, scent in held {
    if raised <= 0.01 { break }
    pen.save()
    pen.translate(x + 2.0, y)
    pen.rotate(0.5 * F64(i) - 0.25 * F64(held.size - 1) + 0.5)
    pen.scale(raised, raised)
    glow(pen, tint(scent), 0.5, 0.0, -12.0, 20.0)
    fill_box(pen, "rgb({tint(scent)})", -4.0, -19.0, 8.0, 17.0, corner: 3.0)
    fill_box(pen, "#e8e4f0", -2.0, -24.0, 4.0, 6.0)
    pen.restore()
  }

  fill_disc(pen, skin, x + 1.0, y, 5.5)
}
