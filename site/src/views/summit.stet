// The last screen, with the summit picture.
import browser
import icons { Icon }
import widgets/toasts
import ../draw/poster
import ../game
import ../rules/report
import ./records { MountainRecords }

// The picture has twice the pixels that it's laid out in, so it's sharp when it's saved.
const sharpness = 2.0

pub view Summit() {
  <section class="summit" aria-label="The summit">
    <h1>"You reached the summit"</h1>
    <MountainRecords/>
    <canvas
      id="poster"
      width={poster.width * sharpness}
      height={poster.height * sharpness}
      role="img"
      aria-label="Your route up the mountain, and where each part was left"
      on.mount={paint(element)}
    ></canvas>
    <div class="story">
      <p>{report.totals(game.climb)}</p>
      <p>{report.kept(game.climb)}</p>
      <ul>
        for piece in report.pieces_uphill(game.climb) key piece.part {
          <li>"{piece.part.label}, left at {report.height_of(piece, game.climb)}"</li>
        }
      </ul>
    </div>
    <footer>
      <button class="primary" on.click={await save_picture()}>
        <Icon name={icons.download}/>"Save the picture"
      </button>
      <button on.click={game.open_panel(:camps)}>"Try to carry more"</button>
      <button on.click={game.show_title()}>"Climb again"</button>
    </footer>
  </section>
}

fn paint(canvas: HTMLCanvasElement) {
  pen = canvas.get_context("2d") else return
  pen.scale(sharpness, sharpness)
  poster.draw(pen, game.climb)
}

fn save_picture() {
  name = "thin-air-ascent-{game.climb.mountain.seed}.png"
  canvas = document.element("canvas#poster")
  if await canvas.blob("image/png") is some(picture) {
    Files.download(File([picture], name, type: "image/png"))
  } else {
    toasts.show("This browser wouldn't save the picture.", kind: :error)
  }
}
