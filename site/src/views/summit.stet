// The last screen, with the summit picture.
import ../game
import ./picture { Picture }
import ./records { MountainRecords }

pub view Summit() {
  <section class="summit picture-page" aria-label="The summit">
    <h1>"You reached the summit"</h1>
    <MountainRecords/>
    <Picture id="poster" climb={game.climb}>
      <button on.click={game.open_panel(:camps)}>"Try to carry more"</button>
      <button on.click={game.show_title()}>"Climb again"</button>
      <button on.click={game.open_book()}>"Summit book"</button>
    </Picture>
  </section>
}
