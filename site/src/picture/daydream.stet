// Makes the room look imagined, for a rehearsal. The scents keep their colors.
import browser
import ./brush { Pen, fill_box, glow }
import ./stage { height, scatter, width }

// Turns what has been painted to a slate blue, which is dull enough for "not" to show.
pub fn wash_out(pen: Pen) {
  pen.global_composite_operation = :color
  fill_box(pen, "#62899e", 0.0, 0.0, width, height)
  pen.global_composite_operation = :source_over
  fill_box(pen, "rgb(110 160 190 / 0.16)", 0.0, 0.0, width, height)
}

// A bank of mist round the edge, as a thought has in a comic.
pub fn draw_mist(pen: Pen) {
  for puff in 0..=18 {
    along = F64(puff) / 18.0
    for y in [-12.0, height + 12.0] { draw_puff(pen, along * width, y, puff) }
    if puff % 2 == 0 {
      for x in [-12.0, width + 12.0] { draw_puff(pen, x, along * height, puff) }
    }
  }
}

fn draw_puff(pen: Pen, x: F64, y: F64, seed: Int) {
  glow(pen, "214 232 255", 0.85, x, y, 60.0 + 30.0 * scatter(seed))
}
