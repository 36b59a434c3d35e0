// The canvas on which the planet spins.
import browser
import ./grid { Cell }
import ./picture/boulders
import ./picture/ground
import ./picture/drawing { Pen }
import ./picture/marks
import ./picture/scene { Gaze, Scene, Sprite }
import ./picture/sky
import ./play

// In pixels. A press that moves less than this is a click.
const shortest_drag = 8.0

// In milliseconds. The planet turns to a boulder that's clicked, so the second half of a double
// click would land on some other cell.
const double_click_time = 350.0

data Press { pointer: Int, x: F64, y: F64, cell: Cell?, is_drag: Bool = false }

var scene = Scene {}
var press: Press? = none
var is_hovering = false
var last_click_time = -double_click_time

live gaze: Gaze = if @press is not none {
  :riding
} else if play.selected is some(cell) {
  :facing(cell)
} else if @is_hovering and play.can_push {
  :riding
} else {
  :watching
}

fn animate(canvas: HTMLCanvasElement) {
  pen = canvas.get_context("2d") else return
  var last_frame = await Window.next_frame()
  loop {
    now = await Window.next_frame()

    // A hidden tab gets no frames, so a long gap counts as a short one.
    seconds = min(now - last_frame, 250.0) / 1000.0
    @scene.is_calm = Window.matches_media("(prefers-reduced-motion: reduce)")
    @scene.advance(seconds, play.planet, gaze: @gaze)
    last_frame = now
    clear(canvas, pen)
    paint(pen, F64(canvas.client_width), F64(canvas.client_height))
  }
}

// Also keeps the canvas as sharp as the screen, with the pen measuring in the page's pixels.
fn clear(canvas: HTMLCanvasElement, pen: Pen) {
  ratio = window.device_pixel_ratio
  width = (F64(canvas.client_width) * ratio).to_int_clamped(1, 16_384)
  height = (F64(canvas.client_height) * ratio).to_int_clamped(1, 16_384)
  if canvas.width != width { canvas.width = width }
  if canvas.height != height { canvas.height = height }
  pen.reset_transform()
  pen.clear_rect(0, 0, F64(width), F64(height))
  pen.scale(ratio, ratio)
}

fn paint(pen: Pen, width: F64, height: F64) {
  globe = @scene.globe(width, height)
  sprites = @scene.sprites(globe, play.planet)
  sky.paint_stars(pen, globe, @scene.orbit)
  sky.paint_ring(pen, globe, @scene.ring_angle(), false)
  paint_boulders(pen, sprites.filter(sprite => not sprite.is_near))
  ground.paint(pen, globe, play.planet)
  for turn in play.options {
    marks.light_cell(pen, globe, turn.push.to, turn.push.to == play.pointed)
  }

  sky.paint_ring(pen, globe, @scene.ring_angle(), true)
  paint_boulders(pen, sprites.filter(sprite => sprite.is_near))
}

fn paint_boulders(pen: Pen, sprites: [Sprite]) {
  for sprite in sprites {
    boulders.paint(pen, sprite)
    if play.selected is some(cell) and play.planet.pile(cell).top() == sprite.boulder {
      marks.circle_boulder(pen, sprite)
    }

    if play.is_doomed(sprite.boulder) { marks.cross_boulder(pen, sprite) }
  }
}

fn cell_under(event: PointerEvent) -> Cell? {
  @scene.cell_under(@scene.globe(event.width, event.height), play.planet, event.x, event.y)
}

fn hover(cell: Cell?) {
  @is_hovering = cell is not none
  play.point_at(cell)
}

fn begin_press(event: PointerEvent) {
  if event.button != 0 { return }
  @press = Press { pointer: event.id, x: event.x, y: event.y, cell: cell_under(event) }
}

fn move_pointer(event: PointerEvent) {
  held = @press else {
    hover(cell_under(event))
    return
  }

  (right, down) = (event.x - held.x, event.y - held.y)
  if held.pointer != event.id or (not held.is_drag and right.hypot(down) < shortest_drag) { return }
  scale = @scene.globe(event.width, event.height).scale()
  @scene.drag(right / scale, down / scale)
  @press = Press { ..held, x: event.x, y: event.y, is_drag: true }
}

fn end_press(event: PointerEvent) {
  held = @press else return
  if held.pointer != event.id { return }
  @press = none
  if held.is_drag or event.time_stamp - @last_click_time < double_click_time { return }
  @last_click_time = event.time_stamp
  if held.cell is some(cell) { play.choose(cell) } else { play.let_go() }
}

pub view Stage() {
  <canvas
    role="img"
    aria-label="The spinning planet. The map shows the same cells."
    class.inviting={
      play.pointed is some(cell) and (play.can_select(cell) or play.preview is not none)
    }
    on.mount={await animate(element)}
    on.pointerdown={begin_press(event)}
    on.pointermove={move_pointer(event)}
    on.pointerup={end_press(event)}
    on.pointercancel={@press = none}
    on.pointerleave={hover(none)}
  ></canvas>
}
