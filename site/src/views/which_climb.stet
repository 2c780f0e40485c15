// The question that a tab asks when another tab has saved a different climb.
import ../game
import ../rules/camp { Camp }
import ../rules/mountain { Seed }
import ../saving
import ./panel { Panel }

const question = "Which climb do you want to keep?"

pub view WhichClimbDialog() {
  <Panel class="which-climb" aria-label={question}>
    <h2>{question}</h2>
    <p>"Another tab has saved a different climb, and this browser can only keep one."</p>
    <ul class="list">
      if saving.in_browser is some(saved) {
        <Choice label="The saved climb" seed={saved.seed} camp={saved.latest.camp}/>
      }
      <Choice label="This one" seed={game.climb.mountain.seed} camp={game.climb.latest.camp}/>
    </ul>
    <footer on.keydown={ignore_space(event)} on.keyup={ignore_space(event)}>
      <button autofocus disabled={saving.in_browser is none} on.click={game.resume()}>
        "Use the saved climb"
      </button>
      <button on.click={game.keep_this_climb()}>"Keep this one"</button>
    </footer>
  </Panel>
}

// The question comes up unbidden, so a Space is meant for the craft. Browsers differ on which half
// of a press has to be stopped.
fn ignore_space(key: KeyEvent) {
  if key.key == " " { key.prevent_default() }
}

view Choice(label: Str, seed: Seed, camp: Camp) {
  <li><div><strong>{label}</strong><small>"Mountain {seed}, at {camp.label}"</small></div></li>
}
