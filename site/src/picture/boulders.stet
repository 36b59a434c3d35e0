// Paints the boulders. Gold's are rounded and Teal's are angular, so color isn't all that tells
// them apart.
import browser
import math { tau }
import ../pile { Side }
import ./drawing { Pen, dot, fill, label, stroke }
import ./globe { Spot }
import ./scene { Sprite }

table hue(side: Side) -> Str {
  :gold => "41 96%"
  :teal => "176 72%"
}

table corner_count(side: Side) -> Size {
  :gold => 10
  :teal => 5
}

pub fn paint(pen: Pen, sprite: Sprite) {
  paint_trail(pen, sprite)
  side = sprite.boulder.side
  edge = corners(sprite, 1.0)
  face = corners(sprite, 0.62)
  stroke(pen, edge, "rgb(12 8 36 / 0.7)", 3.5)
  fill(pen, edge, "hsl({hue(side)} 60%)")
  for this in 0..edge.size {
    next = (this + 1) % edge.size
    facet = [edge[this], edge[next], face[next], face[this]]
    sunward =
      2.0 * (sprite.at.x + sprite.at.y) - edge[this].x - edge[this].y - edge[next].x - edge[next].y
    fill(pen, facet, "hsl({hue(side)} {52.0 + 9.0 * sunward / sprite.radius}%)")
  }

  if sprite.cell is not none {
    label(pen, sprite.at, "{sprite.boulder.weight}", sprite.radius * 0.85, drawing.ink)
  }
}

// Each boulder has lumps of its own, which come from its id.
fn corners(sprite: Sprite, share: F64) -> List<Spot> {
  count = corner_count(sprite.boulder.side)
  List.filled_by(count, corner => {
    lump = (F64(corner) * 2.3 + F64(sprite.boulder.id) * 1.7).sin()
    angle = tau * (F64(corner) + 0.1 * lump) / F64(count) + sprite.tumble
    reach = sprite.radius * share * (1.04 + 0.06 * lump)
    Spot { x: sprite.at.x + reach * angle.sin(), y: sprite.at.y - reach * angle.cos() }
  })
}

fn paint_trail(pen: Pen, sprite: Sprite) {
  for number, spot in sprite.trail {
    strength = 1.0 - F64(number) / F64(sprite.trail.size)
    color = "hsl({hue(sprite.boulder.side)} 70% / {0.22 * strength})"
    dot(pen, spot, 0.8 * sprite.radius * strength, color)
  }
}
