// Puts the whole picture together, from the back to the front.
import browser
import ../rules/room { Casement }
import ./brush { Pen, new_sheet }
import ./fixtures { draw_candle, draw_window }
import ./parlor { draw_parlor }
import ./stage { height, width }

// `scale` is the number of the canvas's pixels to one of the stage's units.
pub type Painter { pen: Pen, scale: F64, parlor: Pen }

pub fn Painter.new(pen: Pen, scale: F64) -> Painter {
  parlor = new_sheet(width * scale, height * scale)
  parlor.scale(scale, scale)
  draw_parlor(parlor)
  Painter { pen, scale, parlor }
}

pub fn Painter.paint(self, seconds: F64) {
  @pen.set_transform(@scale, 0, 0, @scale, 0, 0)
  @pen.draw_image(@parlor.canvas, 0, 0, width, height)
  for window in Casement.all { draw_window(@pen, window, F64(Int(window)), seconds) }
  draw_candle(@pen, 1.0, seconds)
}
