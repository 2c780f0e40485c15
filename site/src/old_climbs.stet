// Climbs that were finished before there was a summit book. Each is entered in it once, and a mark
// in the browser says that it has been, so that it never comes back by itself after "Forget".
import ./rules/climb { Logbook }
import ./saving
import ./summit_book

task enter_at_start {
  if saving.in_browser is some(climb) and is_due(climb) { enter(climb) }
}

// Whether this is an old climb that has yet to be entered. Only an old one has no clock at its
// summit.
pub fn is_due(climb: Logbook) -> Bool {
  climb.is_finished()
    and climb.latest.arrival_ticks is none
    and Storage.get(:local, mark_key(climb)) is none
}

pub fn enter(climb: Logbook) {
  // No old climb gets into the book without its mark, and nothing else is written.
  claim before summit_book.enter(entered) { identical(entered, climb) and mark returned true }
  claim before mark(marked) { identical(marked, climb) }
  claim never uses Storage.set except [mark, summit_book.enter]

  if mark(climb) { summit_book.enter(climb) } else { summit_book.note_lack_of_room(climb) }
}

// Returns false if the browser has no room for the mark.
fn mark(climb: Logbook) -> Bool {
  claim before Storage.set(_, key, text) { text is not none and key == mark_key(climb) }

  Storage.set(:local, mark_key(climb), "entered")
}

fn mark_key(climb: Logbook) -> Text { "thin-air-ascent-old-climb/{climb.seed}/{climb.ticks}" }
