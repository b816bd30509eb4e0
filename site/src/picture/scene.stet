// Puts the whole picture together, from the back to the front.
import browser
import ../rules/room { Spot }
import ../rules/turn { Move }
import ./brush { Pen, new_sheet }
import ./clouds { Haze, draw_motes }
import ./daydream { draw_mist, wash_out }
import ./fixtures { draw_candle, draw_window }
import ./frame { Frame }
import ./guest { draw_guest }
import ./legend { Outlines, draw_tag }
import ./marker { draw_marker }
import ./osmund { draw_osmund }
import ./parlor { draw_parlor }
import ./stage { height, width }
import ./tags { tags_for }

// `scale` is the number of the canvas's pixels to one of the stage's units.
pub type Painter { pen: Pen, scale: F64, parlor: Pen, haze: Haze, outlines: Outlines }

pub fn Painter.new(pen: Pen, scale: F64) -> Painter {
  parlor = new_sheet(width * scale, height * scale)
  parlor.scale(scale, scale)
  draw_parlor(parlor)
  Painter { pen, scale, parlor, haze: Haze(), outlines: Outlines() }
}

// The pens of all the canvases that it relies on. If one of them is wiped, it takes a new Painter.
pub fn Painter.pens(self) -> List<Pen> { @haze.pens() + [@pen, @parlor] }

// `seconds` drives the small motions that never stop, such as breathing. `offered` is the move that
// a click would make, with the guest starting from `guest`.
pub data Viewing { seconds: F64, letter_size: F64, offered: Move?, guest: Spot, is_imagined: Bool }

pub fn Painter.paint(edit self, frame: Frame, viewing: Viewing) {
  (seconds, letter_size) = (viewing.seconds, viewing.letter_size)
  @pen.set_transform(@scale, 0, 0, @scale, 0, 0)
  @pen.draw_image(@parlor.canvas, 0, 0, width, height)
  for (window, openness) in frame.openness { draw_window(@pen, window, openness, seconds) }
  draw_candle(@pen, frame.candle, seconds)
  if viewing.is_imagined {
    wash_out(@pen)
    draw_mist(@pen)
  }

  if viewing.offered is some(move) { draw_marker(@pen, move, viewing.guest) }

  // Most of the haze goes behind the two of them, and a veil of it in front.
  @haze.mix(frame.wisps, seconds)
  @haze.draw(@pen, 0.85)
  @outlines.draw(@pen, frame.air, frame.nose, frame.stillness)
  draw_guest(@pen, frame.guest, seconds)
  draw_osmund(@pen, frame.host, seconds)
  @haze.draw(@pen, 0.35)
  for wisp in frame.wisps { draw_motes(@pen, wisp, seconds) }
  for tag in tags_for(frame.wisps, letter_size) {
    draw_tag(@pen, tag, letter_size, frame.stillness)
  }
}
