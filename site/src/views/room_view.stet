// The canvas, and the loop that keeps it painted.
import browser
import ../game
import ../picture/frame { frame_at }
import ../picture/scene { Painter }
import ../picture/stage

pub view Room() {
  <canvas role="img" aria-label="Osmund's parlor" on.mount={await animate(element)}></canvas>
}

fn animate(canvas: HTMLCanvasElement) {
  pen = canvas.get_context("2d") else return
  loop {
    scale = sharpness()
    canvas.width = stage.width * scale
    canvas.height = stage.height * scale
    var painter = Painter(pen, scale)
    while sharpness() == scale {
      now = await Window.next_frame()
      painter.paint(frame_at(game.visit, game.seconds_into_turn()), now / 1000.0, letter_size())
    }
  }
}

// It goes up in halves, so that dragging the window's edge doesn't repaint the parlor every frame.
fn sharpness() -> F64 {
  pixels = F64(Window.size().0) * 0.8 * window.device_pixel_ratio
  ((pixels / stage.width * 2.0).ceil() / 2.0).clamp(1.0, 2.0)
}

// The picture shrinks on a phone, so its letters have to grow.
fn letter_size() -> F64 {
  (11.0 * stage.width / F64(Window.size().0)).clamp(17.0, 30.0)
}
