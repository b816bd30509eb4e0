// The few strokes that everything in the picture is made of.
import browser
import math { tau }
import ../rules/scents { Scent }

pub type Pen = CanvasRenderingContext2D

// These are the same colors as in style.css.
pub table tint(scent: Scent) -> Str {
  :you    => "255 214 82"
  :me     => "84 226 190"
  :gift   => "255 138 200"
  :danger => "255 100 56"
  :denial => "132 132 255"
}

pub fn fill_oval(pen: Pen, color: Str, x: F64, y: F64, across: F64, down: F64) {
  pen.fill_style = color
  pen.begin_path()
  pen.ellipse(x, y, across, down, 0, 0, tau)
  pen.fill()
}

pub fn fill_disc(pen: Pen, color: Str, x: F64, y: F64, radius: F64) {
  fill_oval(pen, color, x, y, radius, radius)
}

pub fn fill_box(pen: Pen, color: Str, x: F64, y: F64, width: F64, height: F64, corner: F64 = 0.0) {
  pen.fill_style = color
  pen.begin_path()
  pen.round_rect(x, y, width, height, corner)
  pen.fill()
}

// A shape is written as an SVG path.
pub fn fill_shape(pen: Pen, color: Str, shape: Str) {
  pen.fill_style = color
  pen.fill(Path2D(shape))
}

pub fn stroke_shape(pen: Pen, color: Str, thickness: F64, shape: Str) {
  pen.stroke_style = color
  pen.line_width = thickness
  pen.line_cap = :round
  pen.line_join = :round
  pen.stroke(Path2D(shape))
}

// A pool of light. `rgb` is a color's three numbers, as `tint` gives them.
pub fn glow(pen: Pen, rgb: Str, alpha: F64, x: F64, y: F64, radius: F64) {
  light = pen.create_radial_gradient(x, y, 0, x, y, radius)
  light.add_color_stop(0, "rgb({rgb} / {alpha})")
  light.add_color_stop(0.45, "rgb({rgb} / {alpha * 0.45})")
  light.add_color_stop(1, "rgb({rgb} / 0)")
  pen.fill_style = light
  pen.fill_rect(x - radius, y - radius, 2.0 * radius, 2.0 * radius)
}

// A canvas that isn't on the page, to paint once and copy from.
pub fn new_sheet(width: F64, height: F64) -> Pen {
  sheet = document.create_element("canvas").as<HTMLCanvasElement>() else panic("it's a canvas")
  sheet.width = width
  sheet.height = height
  sheet.get_context("2d") else panic("the page's own canvas has a 2D context")
}
