// The canvas that fills the window, and the loop that runs the game on it.
import browser
import ../frames

pub view Stage() {
  <canvas
    class="stage"
    role="img"
    aria-label="A small helicopter on the slopes of Olympus Mons"
    on.mount={await run(element)}
  ></canvas>
}

fn run(canvas: HTMLCanvasElement) {
  pen = canvas.get_context("2d", alpha: false) else return
  var last_frame = await Window.next_frame()
  loop {
    now = await Window.next_frame()

    // A hidden tab gets no frames, so a long gap counts as a short one.
    frames.advance(min(now - last_frame, 100.0) / 1000.0)
    last_frame = now

    (width, height) = Window.size()
    sharpness = min(window.device_pixel_ratio, 2.0)
    fit(canvas, F64(width) * sharpness, F64(height) * sharpness)
    pen.set_transform(sharpness, 0, 0, sharpness, 0, 0)
    frames.draw(pen, F64(max(width, 1)), F64(max(height, 1)))
  }
}

// Setting a canvas's size wipes it, even if the size is the same.
fn fit(canvas: HTMLCanvasElement, width: F64, height: F64) {
  if F64(canvas.width) != width.floor() { canvas.width = width.floor() }
  if F64(canvas.height) != height.floor() { canvas.height = height.floor() }
}
