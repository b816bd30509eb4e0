// Draws what explains the clouds: the line round each scent's reach, and the name tags.
import browser
import ../rules/air { Cloud }
import ../rules/room { Spot }
import ../rules/scents { Scent }
import ./brush { Pen, tint }
import ./reach { trace_reach }
import ./tags { Tag }

// Tracing is slow, so the lines are kept until the air or the nose changes.
pub type Outlines { air: List<Cloud> = [], nose: Spot? = none, paths: List<(Scent, Path2D)> = [] }

pub fn Outlines.new() -> Outlines { Outlines {} }

pub fn Outlines.draw(edit self, pen: Pen, air: List<Cloud>, nose: Spot, alpha: F64) {
  if air != @air or nose != @nose {
    @air = air
    @nose = nose
    @paths = Scent.all.map(scent => (scent, outline(air, scent, nose)))
  }

  pen.line_width = 1.3
  pen.line_cap = :butt
  for (scent, path) in @paths {
    pen.stroke_style = "rgb({tint(scent)} / {0.55 * alpha})"
    pen.stroke(path)
  }
}

fn outline(air: [Cloud], scent: Scent, nose: Spot) -> Path2D {
  path = Path2D()
  for segment in trace_reach(air, scent, nose) {
    path.move_to(segment.from.x, segment.from.y)
    path.line_to(segment.to.x, segment.to.y)
  }

  path
}

pub fn draw_tag(pen: Pen, tag: Tag, size: F64, alpha: F64) {
  pen.font = "italic 600 {size}px Palatino, Georgia, 'Liberation Serif', serif"
  pen.text_align = :center
  pen.text_baseline = :middle
  pen.line_join = :round
  pen.line_width = size * 0.26
  pen.stroke_style = "rgb(24 18 34 / {0.8 * alpha})"
  pen.stroke_text(tag.text, tag.center.x, tag.center.y)
  pen.fill_style = "rgb({tint(tag.scent)} / {alpha})"
  pen.fill_text(tag.text, tag.center.x, tag.center.y)

  // A wash of white makes the letters paler than the cloud behind them.
  pen.fill_style = "rgb(255 255 255 / {0.35 * alpha})"
  pen.fill_text(tag.text, tag.center.x, tag.center.y)
}
