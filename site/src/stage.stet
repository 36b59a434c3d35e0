// The canvas on which the planet spins.
import browser
import ./picture/boulders
import ./picture/ground
import ./picture/drawing { Pen }
import ./picture/scene { Scene }
import ./picture/sky
import ./play

var scene = Scene {}

fn animate(canvas: HTMLCanvasElement) {
  pen = canvas.get_context("2d") else return
  var last_frame = await Window.next_frame()
  loop {
    now = await Window.next_frame()

    // A hidden tab gets no frames, so a long gap counts as a short one.
    @scene.advance(min(now - last_frame, 250.0) / 1000.0, play.planet)
    last_frame = now
    clear(canvas, pen)
    paint(pen, F64(canvas.client_width), F64(canvas.client_height))
  }
}

// Also keeps the canvas as sharp as the screen, with the pen measuring in the page's pixels.
fn clear(canvas: HTMLCanvasElement, pen: Pen) {
  ratio = window.device_pixel_ratio
  width = (F64(canvas.client_width) * ratio).to_int_clamped(1, 16_384)
  height = (F64(canvas.client_height) * ratio).to_int_clamped(1, 16_384)
  if canvas.width != width { canvas.width = width }
  if canvas.height != height { canvas.height = height }
  pen.reset_transform()
  pen.clear_rect(0, 0, F64(width), F64(height))
  pen.scale(ratio, ratio)
}

fn paint(pen: Pen, width: F64, height: F64) {
  globe = @scene.globe(width, height)
  sky.paint_stars(pen, globe, @scene.orbit)
  sky.paint_ring(pen, globe, @scene.ring_angle(), false)
  sprites = @scene.sprites(globe, play.planet)
  for sprite in sprites.filter(it => not it.is_near) { boulders.paint(pen, sprite) }
  ground.paint(pen, globe, play.planet)
  sky.paint_ring(pen, globe, @scene.ring_angle(), true)
  for sprite in sprites.filter(it => it.is_near) { boulders.paint(pen, sprite) }
}

pub view Stage() {
  <canvas role="img" aria-label="The spinning planet" on.mount={await animate(element)}></canvas>
}
