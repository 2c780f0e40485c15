// The first screen, which starts a climb or carries one on.
import icons { Icon }
import widgets/dialog
import ../game
import ../rules/mountain { Seed }
import ../saving
import ../summit_book

// Starts a new climb, once the player has agreed to lose any that's on offer.
pub fn ask_to_start(seed: Seed) {
  if saving.offered is some(logbook) {
    summit_book.read_again()
    detail = if summit_book.book.has(logbook) {
      "Your summit picture stays in the summit book."
    } else if logbook.latest.camp == :summit {
      "Your summit picture will be forgotten, so save it first if you want it."
    } else {
      "Your climb to {logbook.latest.camp.label} will be forgotten."
    }

    if not await dialog.confirm("Start a new climb?", detail: detail, accept: "Start over") {
      return
    }

    saving.give_up(logbook)
  }

  game.start(seed)
}

pub view Title() {
  var seed: Seed? = game.suggested_seed

  <section class="title-screen">
    <p class="eyebrow">"Olympus Mons, Mars"</p>
    <h1>"Thin Air " <br/> "Ascent"</h1>
    <p class="pitch">
      "The summit is 13.6 miles up, where there's too little air to fly. "
      "Your helicopter has nine parts that it could do without. Which will you still have at the top?"
    </p>
    if saving.offered is some(logbook) {
      <button class="primary large" autofocus on.click={game.resume()}>
        if logbook.latest.camp == :summit {
          "See your summit picture"
        } else {
          "Continue from {logbook.latest.camp.label}"
        }
      </button>
    }
    <form on.submit={await ask_to_start(@seed else return)}>
      <button
        class="large"
        class.primary={saving.offered is none}
        autofocus={saving.offered is none}
        disabled={@seed is none}
      >
        if saving.offered is none { "Start the climb" } else { "New climb" }
      </button>
      <div class="row">
        <label>"Mountain" <input inputmode="numeric" value={edit @seed}/></label>
        <button
          type="button"
          class="icon ghost"
          aria-label="Pick another mountain"
          data-tip="Pick another mountain"
          on.click={@seed = game.random_seed()}
        >
          <Icon name={icons.dices}/>
        </button>
      </div>
    </form>
    <small>
      if @seed is none {
        "Choose a mountain from 1 to 99999."
      } else {
        "The same number always gives the same slopes."
      }
    </small>
    <div class="book-place">
      <button on.click={game.open_book()}><Icon name={icons.book_open}/>"Summit book"</button>
    </div>
  </section>
}
