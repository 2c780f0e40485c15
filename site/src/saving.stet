// The one climb that the browser keeps for all of its tabs: whose save it has, what this tab may
// replace, and what came of this tab's last try.
import json { Json }
import storage
import widgets/toasts
import ./rules/climb { Logbook }

const storage_key = "thin-air-ascent"

data Saved is Json { logbook: Logbook? = none }

// Another tab has saved a climb that this one would lose by saving.
pub type OutOfDate {}

// A damaged save holds no climb.
fn Saved.climb(self) -> Logbook? {
  if @logbook is some(logbook) and logbook.is_sound() { logbook } else { none }
}

// `own` is the one climb that the caller is entitled to replace.
fn Saved.replace(edit self, own: Logbook?, next: Logbook) {
  claim if fails { identical(self, old self) } else { identical(@logbook, some(next)) }

  // No other climb that could be played is ever lost.
  claim if old @logbook is some(found) and found.is_sound() and found != own {
    fails or found == next
  }

  // Nothing else is refused.
  claim if fails {
    old @logbook is some(found) and found.is_sound() and found != own and found != next
  }

  if @climb() is some(found) and found != own and found != next { fail OutOfDate {} }
  @logbook = next
}

// A slot whose save has failed keeps that value, and stops hearing other tabs. So one slot writes,
// and another says what the browser really has.
live reader = storage.slot(storage_key, Saved {})
live writer = storage.slot(storage_key, Saved {}, shows_notice: false)

// The climb that the browser has, whichever tab saved it.
pub live in_browser = @reader.value.climb()

// The save that this tab may replace without asking. It's the one that the tab last wrote, carried
// on from or was told to give up. Before any of those, it's the one that the page opened with.
var replaceable = @in_browser

// What this tab last tried to save, if the browser wouldn't keep it.
var refused: Logbook? = none

// Whether the browser has another tab's climb, which this one may not replace.
live is_overtaken = @in_browser is not none and @in_browser != @replaceable

// The climb that continuing would give. A refused one counts until another tab overtakes it.
live to_continue = if @is_overtaken { @in_browser } else { @refused else @in_browser }

// The climb on the title screen. One that hasn't got past base camp isn't worth offering.
pub live offered: Logbook? = if @to_continue is some(logbook) and logbook.latest.camp != :base {
  logbook
} else {
  none
}

// Fails with OutOfDate, and writes nothing, if the browser's climb isn't this tab's to replace.
pub fn save(next: Logbook) {
  // A tab that was asleep may not have heard of the latest save.
  @reader.read_again()
  var contents = copy @reader.value
  contents.replace(@replaceable, next) catch OutOfDate(_) {
    // The player is asked which climb to keep, and that takes the place of any warning.
    @refused = none
    fail OutOfDate {}
  }

  @writer.set(contents)
  if is_in_browser(next) {
    @replaceable = next
    @refused = none
  } else {
    @refused = next
  }
}

pub fn is_in_browser(logbook: Logbook) -> Bool {
  @reader.read_again()
  @in_browser == logbook
}

// Gives the climb to continue, if there is one, and brings this tab up to date with the browser.
pub fn carry_on() -> Logbook? {
  @reader.read_again()
  logbook = try @to_continue

  // A refused climb still isn't saved if it's the one that goes on, so its warning stays.
  if logbook != @refused { @refused = none }
  give_up_browsers_climb()
  logbook
}

// The player has agreed to lose this climb, which was offered. Any newer one is still safe.
pub fn give_up(logbook: Logbook) {
  // The browser never had a refused climb, and what it has in its place is replaceable already.
  if logbook != @refused { @replaceable = logbook }
}

// This doesn't read the browser again, so a save that the tab hasn't heard of is still safe.
pub fn give_up_browsers_climb() { @replaceable = @in_browser }

live unsaved_camp = @refused?.latest.camp

// There's one warning for each camp, which stays until it's dismissed or is no longer true.
task warn_of_unsaved_camp {
  restart on @unsaved_camp

  camp = @unsaved_camp else return
  text = "Your checkpoint at {camp.label} isn't saved. This browser's storage is full or blocked."
  _ = await toasts.show_with_button(text, "Dismiss", kind: :warning, duration: 0s)
}
