// A finished climb's summit picture, with its story and the button that saves it.
import browser
import icons { Icon }
import widgets/toasts
import ../draw/paint { Pen }
import ../draw/poster
import ../rules/climb { Climb }
import ../rules/report
import ./still { keep_painted }

// The picture has twice the pixels that it's laid out in, so it's sharp when it's saved.
const sharpness = 2.0

fn paint(pen: Pen, climb: Climb) {
  pen.set_transform(sharpness, 0, 0, sharpness, 0, 0)
  poster.draw(pen, climb)
}

// The canvas on the screen may have been wiped, so this paints its own, and keeps that off the GPU.
fn as_png(climb: Climb) -> Blob? {
  canvas = document.create_element("canvas")
  canvas.width = poster.width * sharpness
  canvas.height = poster.height * sharpness
  pen = try canvas.get_context("2d", will_read_frequently: true)
  paint(pen, climb)
  png = await canvas.blob("image/png")

  // The sky is painted first, so if it's still there, nothing has been wiped.
  is_whole = pen.get_image_data(0, 0, 1, 1).data.list()[3] == 255
  if is_whole { png } else { none }
}

// The children are more buttons. It doesn't follow its climb, so another climb needs another key.
pub view Picture(climb: Climb, children: view(), ...canvas) {
  fn save() {
    name = "thin-air-ascent-{climb.mountain.seed}.png"
    if await as_png(climb) is some(picture) {
      Files.download(File([picture], name, type: "image/png"))
    } else {
      toasts.show("This browser couldn't save the picture. Try again.", kind: :error)
    }
  }

  <canvas
    width={poster.width * sharpness}
    height={poster.height * sharpness}
    role="img"
    aria-label="Your route up the mountain, and where each part was left"
    on.mount={await keep_painted(element, pen => paint(pen, climb))}
    ...
  ></canvas>
  <div class="story">
    <p>{report.totals(climb)}</p>
    <p>{report.kept(climb)}</p>
    <ul>
      for piece in report.pieces_uphill(climb) key piece.part {
        <li>"{piece.part.label}, left at {report.height_of(piece, climb)}"</li>
      }
    </ul>
  </div>
  <footer>
    <button class="primary" on.click={await save()}>
      <Icon name={icons.download}/>"Save the picture"
    </button>
    children()
  </footer>
}
