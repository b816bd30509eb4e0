// Draws the clouds. Each is a handful of soft billows that circle slowly within its reach.
import browser
import math { tau }
import ../rules/scents { Scent }
import ./brush { Pen, fill_disc, new_sheet, tint }
import ./frame { Wisp }
import ./stage { Point, height, scatter, squash, width }

const billows = 16
const sprite_size = 96.0

// The clouds are blurry anyway, so they're painted on a small sheet, which is much quicker.
const haze_scale = 0.5

pub type Haze { sheet: Pen, sprites: List<Pen> }

pub fn Haze.new() -> Haze {
  sheet = new_sheet(width * haze_scale, height * haze_scale)
  sheet.scale(haze_scale, haze_scale)
  Haze { sheet, sprites: Scent.all.map(scent => billow_sprite(scent)) }
}

pub fn Haze.pens(self) -> List<Pen> { @sprites + [@sheet] }

fn billow_sprite(scent: Scent) -> Pen {
  pen = new_sheet(sprite_size, sprite_size)
  middle = sprite_size / 2.0
  shade = pen.create_radial_gradient(middle, middle * 0.72, 0, middle, middle, middle)
  for (stop, alpha) in [(0.0, 1.0), (0.5, 0.7), (0.8, 0.3), (1.0, 0.0)] {
    shade.add_color_stop(stop, "rgb({tint(scent)} / {alpha})")
  }

  pen.fill_style = shade
  pen.fill_rect(0, 0, sprite_size, sprite_size)
  pen
}

// The clouds take turns to add a billow, so that they marble and none hides the others.
pub fn Haze.mix(self, wisps: [Wisp], seconds: F64) {
  @sheet.clear_rect(0, 0, width, height)
  for billow in 0..billows {
    for wisp in wisps {
      seed = seed_of(wisp) + billow
      center = orbit(wisp, seed, 0.66 * (1.0 - F64(billow) / F64(billows)).sqrt(), seconds)
      size = wisp.radius * (0.24 + 0.13 * scatter(seed + 500)) + 6.0
      @sheet.global_alpha = 0.48 * (wisp.strength / 100.0).pow(0.8)
      @sheet.draw_image(
        @sprites[Int(wisp.scent)].canvas,
        center.x - size,
        center.y - size * 0.8,
        size * 2.0,
        size * 1.6,
      )
    }
  }
}

pub fn Haze.draw(self, pen: Pen, alpha: F64) {
  pen.global_alpha = alpha
  pen.draw_image(@sheet.canvas, 0, 0, width, height)
  pen.global_alpha = 1
}

// Specks that glitter in a cloud, and go out one by one as it fades.
pub fn draw_motes(pen: Pen, wisp: Wisp, seconds: F64) {
  for mote in 0..16 {
    life = (wisp.strength / 5.0 - F64(mote)).clamp(0.0, 1.0)
    if life == 0.0 { break }
    seed = seed_of(wisp) + 50 + mote
    center = orbit(wisp, seed, 0.25 + 0.6 * scatter(seed + 700), seconds * 1.7)
    alpha = life * (0.65 + 0.35 * (seconds * 2.3 + F64(seed)).sin())
    fill_disc(
      pen,
      "rgb({tint(wisp.scent)} / {alpha})",
      center.x,
      center.y,
      1.2 + 1.3 * scatter(seed),
    )
  }
}

// A point that circles the cloud's middle, at a share of its radius. Heavy scents turn slowly.
fn orbit(wisp: Wisp, seed: Int, share: F64, seconds: F64) -> Point {
  spin = (scatter(seed + 900) - 0.5) * F64(wisp.scent.speed) / 900.0
  angle = F64(seed) * tau * 0.382 + seconds * spin
  wisp.center + Point { x: angle.cos(), y: angle.sin() * squash } * (wisp.radius * share)
}

// It's the same for as long as the cloud lasts, so the cloud keeps its shape.
fn seed_of(wisp: Wisp) -> Int {
  ((wisp.source.turn * 2 + Int(wisp.source.speaker)) * 5 + Int(wisp.scent)) * 71
}
