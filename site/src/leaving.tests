// Leaving the page, which never hears of a key or a finger that's let go meanwhile.
import test_tabs { BrowserTab, css, role, wait }
import ./helpers { blank_tab, checkpoint, hold, logbook_at, readouts, save_elsewhere }
import ./input { Control }
import ./rules/camp { Camp }

with test_tabs

fn figures(tab: BrowserTab) -> List<Text> { readouts(tab) + tab.texts(role(:timer)) }

test "Back and Forward return to a paused flight, whose rotors run down until ↑ is pressed" {
  set_time_limit(120s)
  tab = blank_tab()
  save_elsewhere(tab, logbook_at(checkpoint(:scarp, [:gauge])))
  tab.visit("/?elsewhere")
  tab.visit("/")
  tab.click("Continue from Under the Scarp")
  tab.key_down("up")
  wait(3s)
  tab.back()
  tab.key_up("up")
  tab.forward()
  expect tab.is_visible("Paused")
  paused = figures(tab)
  wait(5s)
  expect figures(tab) == paused

  tab.click("Carry on")
  wait(1s)
  charge = readouts(tab)[4]
  wait(1s)
  expect readouts(tab)[4] == charge
  hold(tab, "up", 1s)
  expect readouts(tab)[4] < charge
}

type Way = other_tab | other_page | back
type Hand = arrows | letters | fingers

table key_for(hand: Hand, control: Control) -> Str? {
  :fingers | _      => none
  :arrows  | :spin  => "up"
  :arrows  | :left  => "left"
  :arrows  | :right => "right"
  :letters | :spin  => "space"
  :letters | :left  => "a"
  :letters | :right => "d"
}

fn press(tab: BrowserTab, hand: Hand, controls: [Control]) {
  for index, control in controls {
    if key_for(hand, control) is some(key) {
      tab.key_down(key)
    } else {
      tab.finger_down(css(".key-{control.name}"), 30.0, 30.0, finger: index + 1)
    }
  }
}

fn let_go(tab: BrowserTab, hand: Hand, controls: [Control]) {
  for index, control in controls {
    if key_for(hand, control) is some(key) {
      tab.key_up(key)
    } else {
      tab.finger_up(finger: index + 1)
    }
  }
}

test "however the page is left, nothing is held on return, and it's paused just if the craft was busy" {
  set_time_limit(120s)
  way = each(Way.all)

  // The craft flies at Under the Scarp, and winds its spring at Frost Line. Leaning is idle.
  for (camp, control, hand, is_busy) in [
    (Camp.scarp, Control.spin, Hand.arrows, true),
    (Camp.scarp, Control.spin, Hand.fingers, true),
    (Camp.frost, Control.spin, Hand.letters, true),
    (Camp.frost, Control.spin, Hand.fingers, true),
    (Camp.scarp, Control.left, Hand.letters, false),
    (Camp.frost, Control.left, Hand.fingers, false),
  ] {
    tab = blank_tab(is_phone: true)
    tab.visit("/?elsewhere")
    save_elsewhere(tab, logbook_at(checkpoint(camp)))
    tab.visit("/")
    tab.click("Continue from {camp.label}")
    press(tab, hand, [control, :right])
    wait(500ms)
    expect tab.count(css(".pad .is-held")) == 2
    leave_and_return(tab, way)
    expect tab.count(css(".pad .is-held")) == 0 and tab.is_visible("Paused") == is_busy
    let_go(tab, hand, [control, :right])

    // A spring that was being wound has been eased off, and doesn't fire.
    if is_busy { tab.click("Carry on") }
    wait(300ms)
    expect tab.is_visible("Land to leave a part") == (is_busy and camp == :scarp)
    tab.close()
  }
}

fn leave_and_return(tab: BrowserTab, way: Way) {
  match way {
    :other_tab => {
      tab.hide()
      tab.show()
    }
    :other_page => {
      tab.visit("/?mountain=2")
      tab.back()
    }
    :back => {
      tab.back()
      tab.forward()
    }
  }
}
