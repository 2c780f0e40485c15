// The state of the game, and the things that a player can do to it.
import router
import widgets/toasts
import ./input
import ./rules/advice { advice }
import ./rules/climb { Climb }
import ./rules/craft { Event }
import ./rules/mountain { Seed }
import ./rules/outlook
import ./rules/part { Part }
import ./rules/radio
import ./saving
import ./sound
import ./summit_book

// The mountain that the title screen suggests, which a link can name.
pub var suggested_seed = linked_seed() else random_seed()

pub var climb = if saving.offered is some(logbook) {
  Climb.resume(logbook)
} else {
  Climb(@suggested_seed)
}

// How many climbs this tab has started or continued, which tells each from the one before.
pub var climbs_played = 0

pub var is_on_title = true

// The game is paused while a panel is open.
pub type Panel = discard(Part) | camps | help | which_climb | book
pub var panel: Panel? = none

pub live is_running = not @is_on_title and @panel is none and not @climb.is_finished()

// The limit takes a search to find, so it follows only these two values and not the whole climb.
live goal = @climb.goal()
live capacity = @climb.craft.kit.capacity()
live weight_limit = outlook.weight_limit(@goal, @capacity)

// The views only get the limit through these, so none of them can show it without the radio.
pub live signal = radio.signal(@climb, @weight_limit)
pub live tip = advice(@climb, @weight_limit)

pub live race = if summit_book.book.mountains.get(@climb.mountain.seed) is some(records) {
  radio.race(@climb, records)
} else {
  radio.Race {}
}

fn linked_seed() -> Seed? { Seed.of(try (try router.query("mountain")).to_int()) }
pub fn random_seed() -> Seed { 1 + Random.below(99_999) }

pub fn start(seed: Seed) {
  close_panel()
  play(Climb(seed))
  save()
}

pub fn resume() {
  logbook = saving.carry_on() else return
  close_panel()
  play(Climb.resume(logbook))
}

// This gives up just the climb that the question named, so it asks again if there's a newer one.
pub fn keep_this_climb() {
  close_panel()
  saving.give_up_browsers_climb()
  save()
}

fn play(take next: Climb) {
  summit_book.read_again()
  @climb = next
  @climbs_played += 1
  @suggested_seed = @climb.mountain.seed
  @is_on_title = false
  input.release_all()
  sound.switch_on()
  router.replace("?mountain={@climb.mountain.seed}")
}

pub fn show_title() {
  close_panel()
  @is_on_title = true
}

pub fn restore() {
  @climb.restore()
  carry_on_from_checkpoint()
}

pub fn go_back_to(index: Size) {
  @climb.go_back_to(index)
  carry_on_from_checkpoint()
}

fn carry_on_from_checkpoint() {
  close_panel()
  input.release_all()
  save()
}

// A dialog takes the keys, so the game would never hear a held one being let go. Letting go fires a
// spring that's being wound, so that's eased off too.
pub fn open_panel(next: Panel) {
  input.release_all()
  @climb.unwind()
  @panel = next
}

pub fn open_book() {
  summit_book.read_again()
  open_panel(:book)
}

pub fn close_panel() { @panel = none }

// A key that's let go elsewhere is never reported, and nobody is flying the craft. Back and Forward
// keep the page as it was with no blur, and so may a phone that turns to another app.
task pause_on_leaving {
  loop {
    await Window.wait_for(["blur", "pagehide", "visibilitychange"])
    input.release_all()
    is_busy = @climb.craft.stance == :flying or @climb.craft.crouch > 0.0
    if @is_running and is_busy { open_panel(:help) }
  }
}

pub fn consider(part: Part) {
  if @climb.is_at_stop() and @climb.craft.kit.has(part) { open_panel(:discard(part)) }
}

pub fn discard(part: Part) {
  close_panel()
  if @climb.discard(part) { sound.play(:discard) }
}

// Moves the climb on by one tick, and returns what happened to the craft, if anything.
pub fn tick() -> Event? {
  last_camp = @climb.latest.camp
  event = try @climb.tick(input.controls)
  if cue_for(event) is some(cue) { sound.play(cue) }
  if event == :crashed or (@climb.camp() is not none and event is not :bumped(_)) { save() }
  if @climb.is_finished() { summit_book.enter(@climb.logbook()) }
  if @climb.latest.camp != last_camp { announce_camp() }
  event
}

table cue_for(event: Event) -> sound.Cue? {
  :took_off             => none
  :hopped               => :hop
  :bumped(_) or :landed => :touch
  :crashed              => :crash
}

fn announce_camp() {
  if @climb.is_finished() { return sound.play(:summit) }
  sound.play(:camp)
  logbook = @climb.logbook()
  if saving.is_in_browser(logbook) {
    toasts.show("Checkpoint saved at {logbook.latest.camp.label}", kind: :success, duration: 3s)
  }
}

fn save() {
  saving.save(@climb.logbook()) catch saving.OutOfDate(_) { open_panel(:which_climb) }
}
