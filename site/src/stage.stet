// The canvas on which the planet spins.
import browser
import extra/gestures
import ./grid { Cell }
import ./picking
import ./picture/boulders
import ./picture/drawing { Pen }
import ./picture/ground
import ./picture/marks
import ./picture/scene { Gaze, Scene, Sprite, ghost }
import ./picture/sky
import ./play
import ./playout

// A press repeats a click if it starts this soon after it, and this many pixels from it or fewer.
const repeat_ms = 500.0
const repeat_reach = 24.0

var scene = Scene {}
var pointers = gestures.Pointers()
var last_click: PointerEvent? = none
var is_repeating = false
var is_hovering = false
var last_move = PointerEvent {}

live gaze: Gaze = if @pointers.count() > 0 {
  :riding
} else if shove_to_face() is some(cell) {
  :facing(cell)
} else if picking.selected is some(cell) {
  :facing(cell)
} else if @is_hovering and play.can_push {
  :riding
} else {
  :watching
}

// A shove's three cells can all be seen from above the middle one. The planet doesn't turn for a
// pointer that's on it, which would then be on some other cell.
fn shove_to_face() -> Cell? {
  considered = if picking.is_pointing_at_planet { none } else { picking.preview }
  turn = try (playout.rolling_turn() else considered)
  if turn.shove is none { none } else { turn.push.to }
}

fn animate(canvas: HTMLCanvasElement) {
  pen = canvas.get_context("2d") else return
  var last_frame = await Window.next_frame()
  loop {
    now = await Window.next_frame()

    // A hidden tab gets no frames, so a long gap counts as a short one.
    seconds = min(now - last_frame, 250.0) / 1000.0
    @scene.is_calm = Window.matches_media("(prefers-reduced-motion: reduce)")
    @scene.is_game_over = play.is_over
    @scene.set_head_start(play.bout.setup.head_start)
    @scene.advance(seconds, play.planet, gaze: @gaze)
    last_frame = now

    // The planet can turn under a pointer that's at rest.
    if picking.is_pointing_at_planet { hover() }
    clear(canvas, pen)
    paint(pen, F64(canvas.client_width), F64(canvas.client_height))
  }
}

// Also keeps the canvas as sharp as the screen, with the pen measuring in the page's pixels.
fn clear(canvas: HTMLCanvasElement, pen: Pen) {
  ratio = window.device_pixel_ratio
  width = (F64(canvas.client_width) * ratio).to_int_clamped(1, 16_384)
  height = (F64(canvas.client_height) * ratio).to_int_clamped(1, 16_384)
  if canvas.width != width { canvas.width = width }
  if canvas.height != height { canvas.height = height }
  pen.reset_transform()
  pen.clear_rect(0, 0, F64(width), F64(height))
  pen.scale(ratio, ratio)
}

fn paint(pen: Pen, width: F64, height: F64) {
  globe = @scene.globe(width, height)
  sprites = @scene.sprites(globe, play.planet)
  sky.paint_stars(pen, globe, @scene.orbit)
  sky.paint_ring(pen, globe, @scene.ring_angle(), false)
  paint_boulders(pen, sprites.filter(sprite => not sprite.is_near))

  // Crosses go over all the boulders, and only the planet itself can hide one.
  doomed = sprites.filter(sprite => picking.is_doomed(sprite.boulder))
  for sprite in doomed {
    if sprite.is_behind(globe) { marks.cross_boulder(pen, sprite, sprites) }
  }

  ground.paint(pen, globe, play.planet)
  for turn in picking.options {
    marks.light_cell(pen, globe, turn.push.to, turn.push.to == picking.pointed)
  }

  sky.paint_ring(pen, globe, @scene.ring_angle(), true)
  paint_boulders(pen, sprites.filter(sprite => sprite.is_near))
  for turn in picking.options {
    shove = turn.shove else continue
    shoved =
      sprites.first_where(it => it.boulder == shove.boulder) else panic("each boulder has a sprite")
    is_bright = turn.push.to == picking.pointed
    marks.show_landing(pen, shoved, ghost(globe, shove, turn.pushed), shove.landing, is_bright)
  }

  for sprite in doomed {
    if not sprite.is_behind(globe) { marks.cross_boulder(pen, sprite, sprites) }
  }
}

fn paint_boulders(pen: Pen, sprites: [Sprite]) {
  for sprite in sprites {
    boulders.paint(pen, sprite)
    if picking.selected is some(cell) and play.planet.pile(cell).top() == sprite.boulder {
      marks.circle_boulder(pen, sprite)
    }
  }
}

fn cell_under(event: PointerEvent) -> Cell? {
  @scene.cell_under(@scene.globe(event.width, event.height), play.planet, event.x, event.y)
}

fn hover() {
  if @pointers.count() > 0 { return }
  cell = cell_under(@last_move)
  @is_hovering = cell is not none
  picking.point_at(cell, on_planet: true)
}

fn stop_hovering() {
  @is_hovering = false
  picking.point_at(none)
}

fn move_pointer(event: PointerEvent) {
  @last_move = event
  hover()
  motion = @pointers.move(event) else return
  scale = @scene.globe(event.width, event.height).scale()
  @scene.drag(motion.dx / scale, motion.dy / scale)
}

fn press_pointer(event: PointerEvent) {
  if event.button != 0 { return }
  @pointers.press(event)
  @is_repeating = @last_click is some(last)
    and event.time_stamp - last.time_stamp <= repeat_ms
    and (event.client_x - last.client_x).hypot(event.client_y - last.client_y) <= repeat_reach
}

// The planet turns to a boulder that's clicked, so a click that repeats the last is ignored. It
// would land on some other cell.
fn lift_pointer(event: PointerEvent) {
  if not @pointers.lift(event) { return }
  @last_click = event
  if @is_repeating { return }
  if cell_under(event) is some(cell) { picking.choose(cell) } else { picking.let_go() }
}

pub view Stage() {
  <canvas
    role="img"
    aria-label="The spinning planet. The map shows the same cells."
    class.inviting={
      picking.pointed is some(cell) and (picking.can_select(cell) or picking.preview is not none)
    }
    on.mount={await animate(element)}
    on.pointerdown={press_pointer(event)}
    on.pointermove={move_pointer(event)}
    on.pointerup={lift_pointer(event)}
    on.pointercancel={@pointers.cancel(event)}
    on.pointerleave={stop_hovering()}
  ></canvas>
}
