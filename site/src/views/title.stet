// The first screen, which starts a climb or carries one on.
import icons { Icon }
import ../game
import ../questions { ask_to_start }
import ../rules/mountain { Seed }
import ../saving

pub view Title() {
  var seed: Seed? = game.suggested_seed

  <section class="title-screen">
    <p class="eyebrow">"Olympus Mons, Mars"</p>
    <h1>"Thin Air " <br/> "Ascent"</h1>
    <p class="pitch">
      "The summit is 13.6 miles up, where there's too little air to fly. "
      "Your helicopter has nine parts that it could do without. Which will you still have at the top?"
    </p>
    if saving.offered is some(logbook) {
      <button class="primary large" autofocus on.click={game.resume()}>
        if logbook.latest.camp == :summit {
          "See your summit picture"
        } else {
          "Continue from {logbook.latest.camp.label}"
        }
      </button>
    }
    <form on.submit={await ask_to_start(@seed else return)}>
      <button
        class="large"
        class.primary={saving.offered is none}
        autofocus={saving.offered is none}
        disabled={@seed is none}
      >
        if saving.offered is none { "Start the climb" } else { "New climb" }
      </button>
      <div class="row">
        <label>"Mountain" <input inputmode="numeric" value={edit @seed}/></label>
        <button
          type="button"
          class="icon ghost"
          aria-label="Pick another mountain"
          data-tip="Pick another mountain"
          on.click={@seed = game.random_seed()}
        >
          <Icon name={icons.dices}/>
        </button>
      </div>
    </form>
    <small>
      if @seed is none {
        "Choose a mountain from 1 to 99999."
      } else {
        "The same number always gives the same slopes."
      }
    </small>
    <div class="book-place">
      <button on.click={game.open_book()}><Icon name={icons.book_open}/>"Summit book"</button>
    </div>
  </section>
}
