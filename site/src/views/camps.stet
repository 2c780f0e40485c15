// The list of checkpoints, any of which the player can go back to.
import widgets/dialog
import ../game
import ../rules/kit { full_charge }
import ../summit_book
import ./panel { Panel }

// Goes back to a checkpoint, once the player has agreed to lose any that are above it.
fn ask_to_go_back(index: Size) {
  checkpoints = game.climb.checkpoints()
  lost = checkpoints.size - 1 - index
  if lost == 0 { return game.restore() }

  summit_book.read_again()
  var detail = "You'll lose {lost.with_noun("camp", "camps")} above it."
  if game.climb.is_finished() and not summit_book.book.has(game.climb.logbook()) {
    detail += " Your summit picture will be lost too, so save it first if you want it."
  }

  question = "Go back to {checkpoints[index].camp.label}?"
  if await dialog.confirm(question, detail: detail, accept: "Go back", is_destructive: true) {
    game.go_back_to(index)
  }
}

pub view CampsDialog() {
  live checkpoints = game.climb.checkpoints()

  <Panel class="camps" aria-label="Camps">
    <h2>"Camps"</h2>
    <p>
      "Each one gives back the parts and the charge that it saved. Camps above it are forgotten."
    </p>
    <ol class="list">
      for index, saved in @checkpoints key index {
        <li>
          <div>
            <strong>{saved.camp.label}</strong>
            <small>
              "{saved.camp.miles.to_fixed(1)} mi · {saved.kit.grams.with_commas()} g · "
              "{saved.kit.charge * 100 / full_charge}% charge"
            </small>
          </div>
          if saved.camp != :summit {
            <button
              class="small"
              aria-label="Go back to {saved.camp.label}"
              on.click={await ask_to_go_back(index)}
            >
              "Go back"
            </button>
          }
        </li>
      }
    </ol>
    <footer>
      <button class="ghost" on.click={game.show_title()}>"Title screen"</button>
      <button class="primary" autofocus on.click={game.close_panel()}>"Close"</button>
    </footer>
  </Panel>
}
