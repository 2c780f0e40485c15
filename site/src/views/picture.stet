// A finished climb's summit picture, with its story and the button that saves it.
import browser
import icons { Icon }
import widgets/toasts
import ../draw/poster
import ../rules/climb { Climb }
import ../rules/report

// The picture has twice the pixels that it's laid out in, so it's sharp when it's saved.
const sharpness = 2.0

// The children are more buttons. It's painted once, so another climb needs another key.
pub view Picture(climb: Climb, children: view(), ...canvas) {
  var painted: HTMLCanvasElement? = none

  fn paint(canvas: HTMLCanvasElement) {
    @painted = canvas
    pen = canvas.get_context("2d") else return
    pen.scale(sharpness, sharpness)
    poster.draw(pen, climb)
  }

  fn save() {
    name = "thin-air-ascent-{climb.mountain.seed}.png"
    canvas = @painted else return
    if await canvas.blob("image/png") is some(picture) {
      Files.download(File([picture], name, type: "image/png"))
    } else {
      toasts.show("This browser wouldn't save the picture.", kind: :error)
    }
  }

  <canvas
    width={poster.width * sharpness}
    height={poster.height * sharpness}
    role="img"
    aria-label="Your route up the mountain, and where each part was left"
    on.mount={paint(element)}
    ...
  ></canvas>
  <div class="story">
    <p>{report.totals(climb)}</p>
    <p>{report.kept(climb)}</p>
    <ul>
      for piece in report.pieces_uphill(climb) key piece.part {
        <li>"{piece.part.label}, left at {report.height_of(piece, climb)}"</li>
      }
    </ul>
  </div>
  <footer>
    <button class="primary" on.click={await save()}>
      <Icon name={icons.download}/>"Save the picture"
    </button>
    children()
  </footer>
}
