// The questions that come before a new climb, or going back, costs the player a climb or its camps.
import widgets/dialog
import ./game
import ./rules/climb { Logbook }
import ./rules/mountain { Seed }
import ./saving
import ./summit_book

// Starts a new climb, once the player has agreed to lose any that's on offer.
pub fn ask_to_start(seed: Seed) {
  if saving.offered is some(logbook) {
    detail = if would_lose_picture(logbook) {
      "Your summit picture will be forgotten, so save it first if you want it."
    } else if logbook.is_finished() {
      "Your summit picture stays in the summit book."
    } else {
      "Your climb to {logbook.latest.camp.label} will be forgotten."
    }

    if not await dialog.confirm("Start a new climb?", detail: detail, accept: "Start over") {
      return
    }

    saving.give_up(logbook)
  }

  game.start(seed)
}

// Goes back to a checkpoint, once the player has agreed to lose any that are above it.
pub fn ask_to_go_back(index: Size) {
  checkpoints = game.climb.checkpoints()
  lost = checkpoints.size - 1 - index
  if lost == 0 { return game.restore() }

  var detail = "You'll lose {lost.with_noun("camp", "camps")} above it."
  if would_lose_picture(game.climb.logbook()) {
    detail += " Your summit picture will be lost too, so save it first if you want it."
  }

  question = "Go back to {checkpoints[index].camp.label}?"
  if await dialog.confirm(question, detail: detail, accept: "Go back", is_destructive: true) {
    game.go_back_to(index)
  }
}

// A summit picture goes with its climb, unless the book has it. Another tab may have changed that.
fn would_lose_picture(climb: Logbook) -> Bool {
  summit_book.read_again()
  climb.is_finished() and not summit_book.book.has(climb)
}
