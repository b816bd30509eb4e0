// Chooses the clouds that get a name tag, so that nobody has to go by color alone.
import ../rules/air { Source, threshold }
import ../rules/scents { Scent }
import ./frame { Wisp }
import ./stage { Point }

pub data Tag { scent: Scent, text: Text, center: Point }

// Each scent has its own side of a cloud, so the tags of one remark don't pile up on the trunk.
table side(scent: Scent) -> Point {
  :you    => Point { x: -0.3, y: -0.33 }
  :me     => Point { x: -0.46, y: -0.16 }
  :gift   => Point { x: -0.48, y: 0.01 }
  :danger => Point { x: -0.36, y: 0.18 }
  :denial => Point { x: -0.05, y: 0.35 }
}

// The host's fresh answer is too small for a tag. Where two tags would overlap, the stronger cloud
// keeps its own. `size` is the height of the letters.
pub fn tags_for(wisps: [Wisp], size: F64) -> List<Tag> {
  var tags = List<Tag>()
  for wisp in wisps.sorted_by(wisp => -wisp.strength.to_int_clamped()) {
    if wisp.strength < F64(threshold) or wisp.radius < 100.0 { continue }
    tag = Tag {
      scent: wisp.scent,
      text: "{wisp.scent.word()} · {whose(wisp.source)}",
      center: wisp.center + side(wisp.scent) * wisp.radius,
    }

    if not tags.any(other => other.overlaps(tag, size)) { tags.push(tag) }
  }

  tags
}

fn whose(source: Source) -> Text {
  if source.turn == 0 { return "yesterday" }
  if source.speaker == :host { "Osmund's" } else { "turn {source.turn}" }
}

fn Tag.overlaps(self, other: Tag, size: F64) -> Bool {
  gap = @center - other.center
  gap.x.abs() < size * 0.23 * F64(@text.size + other.text.size) and gap.y.abs() < size * 1.25
}
