// Pictures that are painted once, and not on every frame.
import browser
import ../draw/paint { Pen }

// A browser wipes every canvas when its graphics restart, so this paints it again each time.
pub fn keep_painted(canvas: HTMLCanvasElement, paint: fn(Pen)) {
  pen = canvas.get_context("2d") else return
  loop {
    paint(pen)
    _ = await canvas.next_contextrestored()
  }
}
