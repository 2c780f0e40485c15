// What the tests share: made-up climbs, a way to open the game with them, and steps in the page.
import json
import test_tabs { BrowserTab, css, open_blank_tab, wait }
import ./rules/book { Records }
import ./rules/camp { Camp }
import ./rules/climb { Checkpoint, Climb, Logbook }
import ./rules/kit { Kit }
import ./rules/mountain { Mountain, Seed }
import ./rules/part { Part, removable_parts }

// A checkpoint that's `offset` from a camp's flag. The missing parts lie at base camp.
pub fn checkpoint(
  camp: Camp,
  missing: [Part] = [],
  spent: u16 = 0,
  offset: F64 = 0.0,
) -> Checkpoint {
  mountain = Mountain(1)
  var kit = Kit()
  for part in missing { _ = kit.discard(part, mountain.flag(:base).x) }
  _ = kit.spend(spent)
  Checkpoint { camp, kit, x: mountain.flag(camp).x + offset, route_size: 0 }
}

// Gives a checkpoint a lower camp's name. Its craft then starts on or beside the pad of a camp that
// it hasn't reached, so a test can reach that one without flying a whole stage.
pub fn named_for(camp: Camp, saved: Checkpoint) -> Checkpoint { Checkpoint { ..saved, camp } }

// A checkpoint that was first reached at this time.
pub fn reached(camp: Camp, seconds: F64, missing: [Part] = []) -> Checkpoint {
  Checkpoint { ..checkpoint(camp, missing), arrival_ticks: ticks_in(seconds) }
}

// A climb of mountain 1, whose only other checkpoint is at base camp.
pub fn logbook_at(take latest: Checkpoint, seconds: F64 = 0.0) -> Logbook {
  ticks = ticks_in(seconds)
  Logbook { seed: 1, earlier: [checkpoint(:base)], latest, route: [], ticks, crashes: 0 }
}

pub fn by_way_of(take climb: Logbook, stop: Checkpoint) -> Logbook {
  climb.earlier.push(stop)
  climb
}

table kept_for(grams: Int) -> List<Part> {
  870  => [:camera]
  980  => [:rear_leg, :front_leg]
  1050 => [:camera, :rear_leg, :front_leg]
  else => panic("no craft of that mass is known")
}

// A climb that reached the summit with this mass, after this many seconds.
pub fn finished(seed: Seed, grams: Int, seconds: F64, crashes: Size = 0) -> Logbook {
  mountain = Mountain(seed)
  var logbook = Climb(seed).logbook(), kit = Kit()
  for index, part in removable_parts {
    if not kept_for(grams).has(part) { _ = kit.discard(part, mountain.flag(Camp.all[index + 1]).x) }
  }

  ticks = ticks_in(seconds)
  x = mountain.flag(:summit).x
  logbook.earlier = [logbook.latest]
  logbook.latest = Checkpoint { camp: :summit, kit, x, route_size: 0, arrival_ticks: ticks }
  Logbook { ..logbook, ticks, crashes }
}

// A `finished` climb that still has its `last_hop` to make, which brings the clock to about its
// time.
pub fn nearly(climb: Logbook) -> Logbook {
  Logbook { ..climb, latest: named_for(:pangboche, climb.latest), ticks: climb.ticks - 24 }
}

// The same climb, as the game saved it before there was a summit book.
pub fn without_clocks(take logbook: Logbook) -> Logbook {
  for edit saved in logbook.earlier { saved.arrival_ticks = none }
  logbook.latest.arrival_ticks = none
  logbook
}

// A mountain's records, when one climb holds both.
pub fn held_by(climb: Logbook) -> Records { Records { heaviest: climb, fastest: climb } }

pub fn ticks_in(seconds: F64) -> Size { (seconds * 120.0).round().to_int() else panic("no time") }

// A climb to Frost Line by way of all eight camps. Its last two are in the shade below their pads,
// where the charge stays as it was saved.
pub fn eight_camps() -> Logbook {
  var logbook = logbook_at(checkpoint(:frost, [:cage, :radio], spent: 50_000, offset: -15.0))
  for camp in Camp.all[1..6] { logbook.earlier.push(checkpoint(camp)) }
  logbook.earlier.push(checkpoint(:pits, [:cage], spent: 25_000, offset: -15.0))
  logbook
}

// The keys and the format are written out here, so a game that changed them would fail its tests.
pub const save_key = "thin-air-ascent"
pub fn book_key(seed: Int) -> Text { "thin-air-ascent-book/{seed}" }
pub fn as_saved(logbook: Logbook) -> Text { "\{\"logbook\":{json.encode(logbook)}}" }

pub fn stored_text(tab: BrowserTab) -> Text? { tab.stored(:local, save_key) }

// Stands in for another tab that saves this climb. A tab that's frozen doesn't hear of it.
pub fn save_elsewhere(tab: BrowserTab, logbook: Logbook, is_heard: Bool = true) {
  tab.store(:local, save_key, as_saved(logbook), is_heard: is_heard)
}

// Stands in for another tab that enters these climbs in the summit book.
pub fn put_in_book(tab: BrowserTab, heaviest: Logbook, fastest: Logbook, is_heard: Bool = true) {
  key = book_key(heaviest.seed)
  tab.store(:local, key, Records { heaviest, fastest }.text(), is_heard: is_heard)
}

// The phone is a touch screen that's 360 by 640, and any other window is 1280 by 800.
pub fn blank_tab(is_phone: Bool = false) -> BrowserTab {
  tab = open_blank_tab()
  tab.set_frame_rate(10)
  if is_phone {
    tab.add_touch_screen()
    tab.resize(360, 640)
  }

  tab
}

// Opens the title screen, once the browser has been given any climb and records. With no climb, it
// suggests mountain 1.
pub fn open_game(
  saved: Logbook? = none,
  records: Records? = none,
  is_phone: Bool = false,
) -> BrowserTab {
  tab = blank_tab(is_phone)
  if saved is some(climb) { save_elsewhere(tab, climb) }
  if records is some(best) { put_in_book(tab, best.heaviest, best.fastest) }
  tab.visit(if saved is none { "/?mountain=1" } else { "/" })
  tab
}

// Opens the game and continues that climb, or else starts one.
pub fn play_game(
  saved: Logbook? = none,
  records: Records? = none,
  is_phone: Bool = false,
) -> BrowserTab {
  tab = open_game(saved, records, is_phone)
  button: Text = match saved?.latest.camp {
    none => "Start the climb"
    some(:summit) => "See your summit picture"
    some(camp) => "Continue from {camp.label}"
  }

  if is_phone { tab.tap(button) } else { tab.click(button) }
  tab
}

pub fn play_from(latest: Checkpoint) -> BrowserTab { play_game(logbook_at(latest)) }

// The craft of a `nearly` finished climb is already on the summit's pad, so any hop ends it.
pub fn last_hop(tab: BrowserTab) {
  hold(tab, "up", 200ms)
  wait(200ms)
}

// Saves the climb just short of the summit, as another tab would, and then finishes it in this one.
pub fn finish(tab: BrowserTab, logbook: Logbook) {
  save_elsewhere(tab, nearly(logbook))
  tab.visit("/")
  tab.click("Continue from Pangboche Crater")
  last_hop(tab)
}

pub fn is_asked(tab: BrowserTab) -> Bool { tab.is_visible("Which climb do you want to keep?") }

// The climbs that this question names.
pub fn choices(tab: BrowserTab) -> List<Text> { tab.texts(css("dialog li")) }

// The records on the summit screen.
pub fn records_shown(tab: BrowserTab) -> List<Text> { tab.texts(css(".summit .record")) }

// The mountains in the open summit book.
pub fn listed(tab: BrowserTab) -> List<Int> {
  names = tab.texts(css(".book tbody strong"))
  names.map(name => name.replace("Mountain ", "").to_int() else panic("not a number"))
}

pub fn hold(tab: BrowserTab, key: Str, time: Duration) {
  tab.key_down(key)
  wait(time)
  tab.key_up(key)
}

// The instruments' figures: height, air, lift, mass and charge.
pub fn readouts(tab: BrowserTab) -> List<Text> {
  tab.texts(css(".instruments strong, .instruments b"))
}

pub fn leave(tab: BrowserTab, part: Str) {
  tab.click(part)
  tab.click("Leave it behind")
}

// Chooses an earlier camp from the open list, and agrees to lose those above it.
pub fn retreat_to(tab: BrowserTab, camp: Str) {
  tab.click("Go back to {camp}")
  tab.click(css(".confirm button", text: "Go back"))
}

pub fn leave_ground(tab: BrowserTab) {
  hold(tab, "up", 600ms)
  wait(200ms)
}

// The toasts that are showing.
pub fn notices(tab: BrowserTab) -> List<Text> { tab.texts(css(".toast > span")) }

// Points at the corners of the flying buttons and of Pause, which fails if anything covers one.
pub fn reach_controls(tab: BrowserTab) {
  for button in ["Tilt left", "Tilt right", "Spin", "Pause and help"] {
    box = tab.bounding_box(button)
    for (x, y) in [(0.2, 0.2), (0.8, 0.2), (0.2, 0.8), (0.8, 0.8)] {
      tab.point_at(button, x * box.width, y * box.height)
    }
  }
}

// What the title screen offers in a tab that's opened now.
pub fn fresh_offer() -> List<Text> {
  tab = open_game()
  offer = tab.texts(css(".title-screen > button"))
  tab.close()
  offer
}

// The camps in the open list.
pub fn camps_listed(tab: BrowserTab) -> List<Text> { tab.texts(css(".camps li strong")) }

pub fn tips(tab: BrowserTab) -> List<Text> { tab.texts(css(".tip p")) }
