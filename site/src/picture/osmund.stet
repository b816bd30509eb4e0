// Draws Osmund. The origin is the tip of its trunk, which is the spot that it smells.
import browser
import math { pi }
import ../rules/host { Feeling }
import ../rules/scents { Scent }
import ./brush { Pen, fill_disc, fill_oval, fill_shape, glow, stroke_shape, tint }
import ./frame { HostPose, ease }
import ./stage { Point, scatter }

const fur = "#8d9a8b"
const dark_fur = "#6c7a73"
const ink = "#231d2b"

// `lid` is how far the eyes are shut, `brow` tilts the brows into a frown, and `perk` lifts the
// ears and the fronds.
data Face { lid: F64, brow: F64, perk: F64, is_glad: Bool = false }

table face_for(feeling: Feeling) -> Face {
  :idle                  => Face { lid: 0.35, brow: 0.0, perk: 0.0 }
  :convinced or :pleased => Face { lid: 0.0, brow: -3.0, perk: 1.0, is_glad: true }
  :unconvinced           => Face { lid: 0.58, brow: 3.0, perk: -0.4 }
  :unmoved               => Face { lid: 0.1, brow: -5.0, perk: 0.3 }
  :offended              => Face { lid: 0.35, brow: 8.0, perk: -1.0 }
}

pub fn draw_osmund(pen: Pen, pose: HostPose, seconds: F64) {
  face = face_for(pose.feeling)
  jolt = if pose.since_sniff < 0.0 {
    0.0
  } else {
    (-4.0 * pose.since_sniff).exp() * (pose.since_sniff * 16.0).sin()
  }

  rise = 2.0 * (seconds * 1.4).sin() + 9.0 * jolt * face.perk

  pen.save()
  pen.translate(pose.nose.x, pose.nose.y)
  fill_oval(pen, "rgb(10 6 14 / 0.45)", 122.0, 96.0, 108.0, 17.0)
  pen.save()
  pen.translate(0, -rise)
  draw_fronds(pen, pose, face.perk, seconds)
  draw_body(pen, face.perk)
  draw_scarf(pen)
  draw_eyes(pen, face, seconds)
  pen.restore()
  draw_feet(pen)
  draw_trunk(pen, rise, flare(pose.since_sniff))
  pen.restore()
}

// The trunk's tip quivers in the last moments before the sniff.
fn flare(since_sniff: F64) -> F64 {
  if -0.6 < since_sniff < 0.0 { (since_sniff * pi * 5.0).sin().abs() } else { 0.0 }
}

// There's a frond for each scent, which lights up when that scent is strong enough.
fn draw_fronds(pen: Pen, pose: HostPose, perk: F64, seconds: F64) {
  for i, scent in Scent.all {
    angle = F64(i - 2) * (0.5 - 0.08 * perk) + 0.04 * (seconds * 1.1 + F64(i)).sin()
    bulb = Point { x: 126.0 + 70.0 * angle.sin(), y: -134.0 - 66.0 * angle.cos() }
    stroke_shape(
      pen,
      dark_fur,
      3.5,
      "M{126.0 + F64(i - 2) * 9.0} -135 Q{126.0 + F64(i - 2) * 10.0} {bulb.y + 8.0} {bulb.x} {bulb.y}",
    )
    fill_disc(pen, "#39364a", bulb.x, bulb.y, 7.5)
    fill_disc(pen, "rgb({tint(scent)} / 0.22)", bulb.x, bulb.y, 7.5)
    if pose.smelled.has(scent) {
      glow(pen, tint(scent), 0.75 * ease(pose.since_sniff * 5.0), bulb.x, bulb.y, 32.0)
      fill_disc(pen, "rgb({tint(scent)})", bulb.x, bulb.y, 10.0)
      fill_disc(pen, "rgb(255 255 255 / 0.7)", bulb.x - 3.0, bulb.y - 3.0, 3.0)
    }
  }
}

fn draw_body(pen: Pen, perk: F64) {
  lift = 12.0 * perk
  fill_shape(pen, dark_fur, "M76 -120 Q44 {-128.0 - lift} 30 {-88.0 - 2.0 * lift} Q56 -80 72 -98 z")
  fill_shape(
    pen,
    dark_fur,
    "M178 -122 Q212 {-128.0 - lift} 224 {-86.0 - 2.0 * lift} Q198 -80 184 -98 z",
  )

  coat = pen.create_linear_gradient(50, -140, 215, 90)
  coat.add_color_stop(0, "#a3ad98")
  coat.add_color_stop(0.5, fur)
  coat.add_color_stop(1, "#4f5c62")
  pen.fill_style = coat
  pen.fill(
    Path2D(
      "M52 92 C18 62 38 4 56 -42 C58 -112 84 -150 127 -150 C174 -150 196 -106 199 -42 C220 6 232 66 200 92 Q126 104 52 92"
    )
  )
  fill_oval(pen, "rgb(226 222 196 / 0.28)", 116.0, 46.0, 54.0, 46.0)
  for tuft in 0..26 {
    (x, y) = (58.0 + 136.0 * scatter(tuft + 200), -6.0 + 84.0 * scatter(tuft + 300))
    stroke_shape(pen, "rgb(52 64 66 / 0.35)", 1.8, "M{x} {y} q1 6 4 9 q2 -3 3 -7")
  }

  draw_teacup(pen)
}

fn draw_teacup(pen: Pen) {
  stroke_shape(pen, "#eadfca", 3.0, "M126 26 c-13 -2 -13 14 2 12")
  fill_shape(pen, "#eadfca", "M124 20 h32 q0 25 -16 25 q-16 0 -16 -25")
  stroke_shape(pen, "#9a5a5e", 2.5, "M126 27 h28")
  stroke_shape(pen, dark_fur, 20.0, "M196 6 Q200 50 160 52")
  fill_oval(pen, "#eadfca", 140.0, 46.0, 24.0, 3.5)
}

fn draw_scarf(pen: Pen) {
  fill_shape(pen, "#6e3646", "M168 -22 l24 -6 l9 48 l-24 4 z")
  stroke_shape(pen, "#874254", 19.0, "M58 -36 Q126 -6 197 -38")
  pen.set_line_dash([3.0, 13.0])
  stroke_shape(pen, "#d3a56e", 2.5, "M58 -36 Q126 -6 197 -38")
  pen.set_line_dash(List<F64>())
}

fn draw_eyes(pen: Pen, face: Face, seconds: F64) {
  is_blinking = (seconds + 1.0).floor_mod(4.7) < 0.13
  for (x, inward) in [(88.0, 1.0), (140.0, -1.0)] {
    if face.is_glad {
      fill_oval(pen, "rgb(232 140 140 / 0.45)", x - 9.0 * inward, -80.0, 11.0, 6.0)
      stroke_shape(pen, ink, 3.5, "M{x - 10.0} -94 q10 -14 20 0")
    } else if is_blinking {
      stroke_shape(pen, ink, 3.0, "M{x - 11.0} -96 q11 8 22 0")
    } else {
      draw_open_eye(pen, x, face.lid)
    }

    stroke_shape(
      pen,
      "#e4e2cf",
      6.0,
      "M{x - 13.0 * inward} {-118.0 - face.brow * 0.5} L{x + 12.0 * inward} {-118.0 + face.brow}",
    )
  }
}

fn draw_open_eye(pen: Pen, x: F64, lid: F64) {
  pen.save()
  fill_disc(pen, "#f6f0dc", x, -98.0, 12.0)
  pen.clip()
  fill_disc(pen, ink, x - 4.0, -96.0, 6.0)
  fill_disc(pen, "#fff", x - 6.0, -98.0, 1.8)
  pen.fill_style = dark_fur
  pen.fill_rect(x - 13.0, -111, 26, 26.0 * lid)
  pen.restore()
}

fn draw_feet(pen: Pen) {
  for x in [82.0, 166.0] {
    fill_oval(pen, "#56625f", x, 95.0, 27.0, 11.0)
    for toe in 0..3 {
      fill_oval(pen, "#d9d2b8", x - 19.0 + F64(toe) * 10.0, 99.0 + F64(toe), 4.0, 3.5)
    }
  }
}

// The trunk is a row of discs that shrink along a curve, from the face to the tip.
fn draw_trunk(pen: Pen, rise: F64, flare: F64) {
  curve = [
    Point { x: 112.0, y: -72.0 - rise },
    Point { x: 96.0, y: -20.0 },
    Point { x: 62.0, y: 62.0 },
    Point { x: 6.0, y: 5.0 },
  ]
  for (color, grow, first) in [("#5d6a66", 2.0, 3), ("#a9b19c", 0.0, 0)] {
    for step in first..=44 {
      share = F64(step) / 44.0
      middle = along(curve, share)
      fill_disc(pen, color, middle.x, middle.y, 19.0 - 11.0 * share.sqrt() + grow)
    }
  }

  pen.rotate(0.75)
  fill_oval(pen, "#c9a79c", 2.0, 0.0, 8.0, 15.0 + 4.0 * flare)
  fill_oval(pen, "#4a3040", 0.0, 0.0, 4.5, 10.0 + 4.0 * flare)
}

// A point on a cubic Bézier curve.
fn along(curve: [Point], share: F64) -> Point {
  middle = curve[1].blend(curve[2], share)
  start = curve[0].blend(curve[1], share).blend(middle, share)
  start.blend(middle.blend(curve[2].blend(curve[3], share), share), share)
}
