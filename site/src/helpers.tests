// Ways for page tests to begin partway up mountain 1.
import json
import test_tabs { BrowserTab, css, open_blank_tab, open_tab, wait }
import ./rules/camp { Camp }
import ./rules/climb { Checkpoint, Logbook }
import ./rules/kit { Kit }
import ./rules/mountain { Mountain }
import ./rules/part { Part }

pub fn new_climb() -> BrowserTab {
  tab = open_tab("/?mountain=1")
  tab.set_frame_rate(10)
  tab.click("Start the climb")
  tab
}

// A checkpoint that's `offset` from a camp's flag. The missing parts lie at base camp.
pub fn checkpoint(
  camp: Camp,
  missing: [Part] = [],
  spent: u16 = 0,
  offset: F64 = 0.0,
) -> Checkpoint {
  mountain = Mountain(1)
  var kit = Kit()
  for part in missing { _ = kit.discard(part, mountain.flag(:base).x) }
  _ = kit.spend(spent)
  Checkpoint { camp, kit, x: mountain.flag(camp).x + offset, route_size: 0 }
}

pub fn logbook_at(take latest: Checkpoint) -> Logbook {
  Logbook { seed: 1, earlier: [checkpoint(:base)], latest, route: [], ticks: 0, crashes: 0 }
}

pub fn as_saved(logbook: Logbook) -> Text { "\{\"logbook\":{json.encode(logbook)}}" }

// Opens the title screen in a browser that has this logbook saved.
pub fn open_with(logbook: Logbook) -> BrowserTab {
  tab = open_blank_tab()
  tab.store(:local, "thin-air-ascent", as_saved(logbook))
  tab.visit("/")
  tab.set_frame_rate(10)
  tab
}

pub fn resume_at(take latest: Checkpoint) -> BrowserTab {
  tab = open_with(logbook_at(latest))
  tab.click(css(".title-screen > button"))
  tab
}

pub fn hold(tab: BrowserTab, key: Str, time: Duration) {
  tab.key_down(key)
  wait(time)
  tab.key_up(key)
}

// The instruments' figures: height, air, lift, mass and charge.
pub fn readouts(tab: BrowserTab) -> List<Text> {
  tab.texts(css(".instruments strong, .instruments b"))
}

pub fn leave(tab: BrowserTab, part: Str) {
  tab.click(part)
  tab.click("Leave it behind")
}
