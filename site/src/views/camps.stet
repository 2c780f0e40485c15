// The list of checkpoints, any of which the player can go back to.
import ../game
import ../questions { ask_to_go_back }
import ../rules/kit { full_charge }
import ./panel { Panel }

pub view CampsDialog() {
  live checkpoints = game.climb.checkpoints()

  <Panel class="camps" aria-label="Camps">
    <h2>"Camps"</h2>
    <p>
      "Each one gives back the parts and the charge that it saved. Camps above it are forgotten."
    </p>
    <ol class="list">
      for index, saved in @checkpoints key index {
        <li>
          <div>
            <strong>{saved.camp.label}</strong>
            <small>
              "{saved.camp.miles.to_fixed(1)} mi · {saved.kit.grams.with_commas()} g · "
              "{saved.kit.charge * 100 / full_charge}% charge"
            </small>
          </div>
          if saved.camp != :summit {
            <button
              class="small"
              aria-label="Go back to {saved.camp.label}"
              on.click={await ask_to_go_back(index)}
            >
              "Go back"
            </button>
          }
        </li>
      }
    </ol>
    <footer>
      <button class="ghost" on.click={game.show_title()}>"Title screen"</button>
      <button class="primary" autofocus on.click={game.close_panel()}>"Close"</button>
    </footer>
  </Panel>
}
