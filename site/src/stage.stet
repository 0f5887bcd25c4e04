// The canvas, which fills the window, and the loop that keeps it moving.
import browser
import ./picture/brush { Brush }
import ./picture/layout { Layout }
import ./picture/picture
import ./play
import ./words

// A hidden tab gets no frames, so a longer gap than this counts as this long.
const longest_frame = 0.1

pub view Stage() {
  <canvas
    id="lake"
    tabindex="-1"
    role="img"
    aria-label={words.description(play.game)}
    on.pointerdown={press(event)}
    on.mount={await animate(element)}
  ></canvas>
}

pub fn press(event: PointerEvent) {
  if event.button == 0 { play.lay_mat() }
}

fn animate(canvas: HTMLCanvasElement) {
  pen = canvas.get_context("2d") else return
  var last_frame = await Window.next_frame()
  loop {
    now = await Window.next_frame()
    play.tick(min((now - last_frame) / 1000.0, longest_frame))
    last_frame = now
    time = if Window.matches_media("(prefers-reduced-motion: reduce)") { 0.0 } else { now / 1000.0 }
    has_begun = play.screen is not :title(_)
    picture.paint(Brush { pen, layout: fit(canvas, pen), time }, play.round, has_begun)
  }
}

// Gives the canvas a pixel for each of the screen's, up to twice as many as CSS counts.
fn fit(canvas: HTMLCanvasElement, pen: CanvasRenderingContext2D) -> Layout {
  (width, height) = Window.size()
  density = min(window.device_pixel_ratio, 2.0)
  across = (F64(width) * density).ceil().to_int_clamped(1, 16384)
  down = (F64(height) * density).ceil().to_int_clamped(1, 16384)
  if canvas.width != across { canvas.width = across }
  if canvas.height != down { canvas.height = down }
  pen.set_transform(density, 0, 0, density, 0, 0)
  Layout(F64(max(width, 1)), F64(max(height, 1)))
}
