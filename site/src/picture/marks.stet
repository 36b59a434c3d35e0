// Paints the marks that help someone choose a push.
import browser
import math { tau }
import ../grid { Cell }
import ./boulders
import ./drawing { Pen, dot, fill, label, stroke }
import ./globe { Globe, Spot, borders }
import ./scene { Sprite }

pub fn light_cell(pen: Pen, globe: Globe, cell: Cell, is_bright: Bool) {
  corners = globe.visible_part(borders[cell])
  fill(pen, corners, "rgb(235 228 255 / {if is_bright { 0.55 } else { 0.3 }})")
  stroke(pen, corners, "#efeaff", 2.0)
}

pub fn circle_boulder(pen: Pen, sprite: Sprite) { ring(pen, sprite.at, 1.3 * sprite.radius, 3.0) }

fn ring(pen: Pen, at: Spot, radius: F64, width: F64) {
  pen.begin_path()
  pen.arc(at.x, at.y, radius, 0, tau)
  pen.stroke_style = "white"
  pen.line_width = width
  pen.stroke()
}

// An arrow from a boulder to its ghost, which bears the name of a cell that may be round the back.
pub fn show_landing(pen: Pen, boulder: Sprite, ghost: Sprite, landing: Cell, is_bright: Bool) {
  arrow(pen, boulder, ghost)
  pen.save()
  pen.global_alpha = if is_bright { 0.75 } else { 0.5 }
  boulders.paint(pen, ghost)
  pen.global_alpha = 1.0
  pen.set_line_dash([5.0, 4.0])
  ring(pen, ghost.at, max(1.3 * ghost.radius, 12.0), 2.0)
  pen.shadow_color = drawing.night
  pen.shadow_blur = 4
  name = if grid.is_pole(landing) { "pole" } else { grid.name(landing) }
  label(pen, ghost.at, name, max(0.75 * ghost.radius, 10.0), "white")
  pen.restore()
}

fn arrow(pen: Pen, from: Sprite, to: Sprite) {
  (right, down) = (to.at.x - from.at.x, to.at.y - from.at.y)
  tip = right.hypot(down) - 1.3 * to.radius
  head = max(0.5 * to.radius, 6.0)
  tail = min(from.radius, tip - head)
  corners = [
    Spot { x: tail, y: -0.15 * head },
    Spot { x: tip - head, y: -0.15 * head },
    Spot { x: tip - head, y: -0.6 * head },
    Spot { x: tip, y: 0.0 },
  ]

  outline = corners + corners.reversed().map(it => Spot { x: it.x, y: -it.y })
  pen.save()
  pen.translate(from.at.x, from.at.y)
  pen.rotate(down.atan2(right))
  stroke(pen, outline, "rgb(12 8 36 / 0.7)", 2.0)
  fill(pen, outline, "white")
  pen.restore()
}

// In a stack, each boulder's cross is on the side that's away from the other.
pub fn cross_boulder(pen: Pen, sprite: Sprite, sprites: [Sprite]) {
  other = sprites.first_where(it => it.cell == sprite.cell and it.boulder != sprite.boulder)?.at
  angle = if other is some(it) {
    (sprite.at.y - it.y).atan2(sprite.at.x - it.x)
  } else {
    -tau / 8.0
  }

  reach = 1.13 * sprite.radius
  corner = Spot { x: sprite.at.x + reach * angle.cos(), y: sprite.at.y + reach * angle.sin() }
  dot(pen, corner, 10.0, "#e0224c")
  label(pen, corner, "×", 16.0, "white")
}
