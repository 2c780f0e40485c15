// The summit book that the browser keeps. Each mountain has a key to itself, so a tab never writes
// another mountain's records, or the saved climb.
import storage
import ./rules/book { Book, Records }
import ./rules/climb { Logbook }
import ./rules/mountain { Seed }

const key_prefix = "thin-air-ascent-book/"
const trial_key = "thin-air-ascent-trial"

pub var book = Book {}

// What each mountain's key held when it was last read.
var texts = Map<Seed, Text>()

// The climb that the browser was last found to have no room for.
pub var without_room: Logbook? = none

live other_tabs = storage.watch(key_prefix, on.outside_change: read_again())

task read_at_start { read_again() }

fn key_of(seed: Seed) -> Text { "{key_prefix}{seed}" }
fn seed_in(key: Str) -> Seed? { Seed.of(try (try key.strip_prefix(key_prefix)).to_int()) }

// A tab that was asleep may not have heard of a change. Only the mountains that have changed are
// decoded, since a full book is megabytes.
pub fn read_again() {
  var found = Map<Seed, Text>()
  for seed in Storage.keys(:local).filter_map(key => seed_in(key)) {
    text = Storage.get(:local, key_of(seed)) else continue
    if @texts.get(seed) != text {
      _ = @book.mountains.swap_remove(seed)
      if Records.from_text(seed, text) is some(records) { @book.mountains[seed] = records }
    }

    found[seed] = text
  }

  @book.mountains.retain((seed, _) => found.has(seed))
  @texts = found
}

pub fn enter(climb: Logbook) {
  // It writes no other mountain's records, and removes nothing.
  claim before Storage.set(_, key, text) { text is not none and key == key_of(climb.seed) }

  // The climb is judged against what the browser has now, and only that verdict is written.
  claim before Book.verdict(_, _) { read_again called }
  claim before Storage.set(_, _, text) {
    last Book.verdict(_, _) returned :takes(records) and text == records.text()
  }

  read_again()
  :takes(records) = @book.verdict(climb) else return
  is_written = Storage.set(:local, key_of(climb.seed), records.text())
  @without_room = if is_written { none } else { some(climb) }
  read_again()
}

// For a caller that has found the browser too full to enter this climb.
pub fn note_lack_of_room(climb: Logbook) {
  read_again()
  if @book.verdict(climb) is :takes(_) { @without_room = climb }
}

// Finds out whether there's room for a climb, without entering it. A full browser can't keep a note
// of why it refused one, so a reload would otherwise lose the reason.
pub fn check_room(climb: Logbook) {
  claim before Storage.set(_, key, _) { key == trial_key }

  :takes(records) = @book.verdict(climb) else return
  needed = records.text().size - (@texts.get(climb.seed)?.size else 0)
  if needed <= 0 { return }
  if not Storage.set(:local, trial_key, " ".repeat(needed)) { @without_room = climb }
  _ = Storage.set(:local, trial_key, none)
}

pub fn forget(seed: Seed) {
  claim before Storage.set(_, key, _) { key == key_of(seed) }

  _ = Storage.set(:local, key_of(seed), none)
  @without_room = none
  read_again()
}
