// The canvas, the loop that keeps it painted, and what the pointer does on it.
import browser
import ../game
import ../picture/frame { frame_at }
import ../picture/pointing { move_at }
import ../picture/scene { Painter, Viewing }
import ../picture/stage { Point }
import ../rules/turn { Move }

// The move that's under the mouse.
var pointed: Move? = none

live offered: Move? = if @pointed is some(move) and game.visit.allows(move) { move } else { none }

pub view Room() {
  // Pointing is a convenience. The tray and the keys make the same kinds of move.
  <div
    class="room"
    role="presentation"
    class.clickable={@offered is not none}
    on.pointermove={@pointed = if event.touch { none } else { move_under(event) }}
    on.pointerleave={@pointed = none}
    on.click={if move_under(event) is some(move) { game.play(move) }}
  >
    <canvas
      role="img"
      aria-label="Osmund's parlor. You stand on a rug, and scents drift between you and Osmund."
      on.mount={@canvas = element}
    ></canvas>
  </div>
}

fn move_under(event: PointerEvent) -> Move? {
  move_at(Point { x: event.x, y: event.y } * (stage.width / event.width))
}

var canvas: HTMLCanvasElement? = none
var fresh_starts = 0

// It starts afresh when the picture needs another sharpness, and when the browser has wiped any of
// its canvases, as it does on restarting its graphics.
task animate {
  run while @canvas is not none
  restart on @fresh_starts

  pen = @canvas?.get_context("2d") else return
  scale = sharpness()
  pen.canvas.width = stage.width * scale
  pen.canvas.height = stage.height * scale
  var painter = Painter(pen, scale)
  for used in painter.pens() { used.canvas.on_contextrestored(_ => @fresh_starts += 1) }
  while sharpness() == scale {
    now = await Window.next_frame() / 1000.0
    paint(edit painter, now)
  }

  @fresh_starts += 1
}

// For someone who prefers less motion, the picture goes straight to each sniff and then holds
// still.
fn paint(edit painter: Painter, now: F64) {
  is_calm = Window.matches_media("(prefers-reduced-motion: reduce)")
  frame = frame_at(
    if is_calm { game.told } else { game.shown },
    if is_calm { 60.0 } else { game.seconds_into_turn() },
  )
  painter.paint(frame, Viewing {
    seconds: if is_calm { 0.0 } else { now },
    letter_size: letter_size(),
    offered: @offered,
    guest: game.visit.now().guest,
    is_imagined: game.is_rehearsing,
  })
}

// It goes up in halves, so that dragging the window's edge doesn't repaint the parlor every frame.
fn sharpness() -> F64 {
  pixels = F64(Window.size().0) * 0.8 * window.device_pixel_ratio
  ((pixels / stage.width * 2.0).ceil() / 2.0).clamp(1.0, 2.0)
}

// The picture shrinks on a phone, so its letters have to grow.
fn letter_size() -> F64 {
  (11.0 * stage.width / F64(Window.size().0)).clamp(17.0, 30.0)
}
