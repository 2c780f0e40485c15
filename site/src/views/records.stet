// The part of the summit screen that shows the mountain's records, and where this climb stands.
import ../game
import ../old_climbs
import ../rules/book { Category, most_mountains }
import ../rules/report
import ../summit_book

pub view MountainRecords() {
  live climb = game.climb.logbook()
  live verdict = summit_book.book.verdict(@climb)

  task check_room {
    restart on summit_book.book.mountains.size

    summit_book.check_room(@climb)
  }

  fn add() {
    if old_climbs.is_due(@climb) { old_climbs.enter(@climb) } else { summit_book.enter(@climb) }
  }

  <section class="records" aria-label="Records of mountain {@climb.seed}" tabindex="-1">
    if summit_book.book.mountains.get(@climb.seed) is some(records) {
      for category in Category.all {
        <p class="record">
          <span class="eyebrow">"{category.label} "</span>
          <span>"{report.figures(records.holder(category))} "</span>
          if records.holder(category) == @climb { <span class="badge success">"New record"</span> }
        </p>
      }
    }
    if @verdict != :takes_nothing {
      <div class="left-out">
        <p role="status">
          if @verdict == :book_is_full {
            "This climb isn't in the summit book, because the book is full. "
            "Forget one of its {most_mountains} mountains to make room."
          } else if summit_book.without_room == @climb {
            "This climb isn't in the summit book, because this browser has no room for it."
          } else {
            "This climb would take a record, but isn't in the summit book."
          }
        </p>
        <button class="small" on.click={add()}>"Add it"</button>
      </div>
    }
  </section>
}
