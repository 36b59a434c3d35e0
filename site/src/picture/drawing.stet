// Small helpers for drawing on a canvas.
import browser
import math { tau }
import ./globe { Spot }

pub type Pen = CanvasRenderingContext2D

// A canvas can't use a style sheet's variables, so these repeat two from style.css.
pub const ink = "#1a1433"
pub const night = "#0a0920"

pub fn outline(pen: Pen, corners: [Spot]) {
  pen.begin_path()
  for corner in corners { pen.line_to(corner.x, corner.y) }
  pen.close_path()
}

pub fn fill(pen: Pen, corners: [Spot], color: Str) {
  outline(pen, corners)
  pen.fill_style = color
  pen.fill()
}

pub fn stroke(pen: Pen, corners: [Spot], color: Str, width: F64) {
  outline(pen, corners)
  pen.stroke_style = color
  pen.line_width = width
  pen.line_join = :round
  pen.stroke()
}

pub fn dot(pen: Pen, at: Spot, radius: F64, color: Str) {
  pen.begin_path()
  pen.arc(at.x, at.y, radius, 0, tau)
  pen.fill_style = color
  pen.fill()
}

pub fn label(pen: Pen, at: Spot, words: Str, size: F64, color: Str) {
  pen.font = "700 {size.to_fixed(0)}px system-ui, sans-serif"
  pen.text_align = :center
  pen.text_baseline = :middle
  pen.fill_style = color
  pen.fill_text(words, at.x, at.y)
}
