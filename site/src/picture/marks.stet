// Paints the marks that help someone choose a push.
import browser
import math { tau }
import ../grid { Cell }
import ./drawing { Pen, dot, fill, label, stroke }
import ./globe { Globe, Spot, borders }
import ./scene { Sprite }

pub fn light_cell(pen: Pen, globe: Globe, cell: Cell, is_bright: Bool) {
  corners = globe.visible_part(borders[cell])
  fill(pen, corners, "rgb(235 228 255 / {if is_bright { 0.55 } else { 0.3 }})")
  stroke(pen, corners, "#efeaff", 2.0)
}

pub fn circle_boulder(pen: Pen, sprite: Sprite) {
  pen.begin_path()
  pen.arc(sprite.at.x, sprite.at.y, sprite.radius * 1.3, 0, tau)
  pen.stroke_style = "white"
  pen.line_width = 3
  pen.stroke()
}

pub fn cross_boulder(pen: Pen, sprite: Sprite) {
  corner = Spot { x: sprite.at.x + 0.8 * sprite.radius, y: sprite.at.y - 0.8 * sprite.radius }
  dot(pen, corner, 10.0, "#e0224c")
  label(pen, corner, "×", 16.0, "white")
}
