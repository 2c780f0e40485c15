// Thin Air Ascent: fly a helicopter up Olympus Mons, leaving parts behind as the air thins.
import widgets/dialog
import widgets/toasts
import widgets/tooltips
import ./commands
import ./views/book { BookDialog }
import ./views/camps { CampsDialog }
import ./views/radio { Radio }
import ./views/tip { Tip }
import ./views/toolbar { HelpDialog, Toolbar }
import ./game
import ./input
import ./old_climbs
import ./rules/climb { Climb }
import ./saving
import ./sound
import ./summit_book
import ./views/instruments { Instruments }
import ./views/tray { DiscardDialog, Tray }
import ./views/summit { Summit }
import ./views/pad { Pad }
import ./views/progress { ProgressLine }
import ./views/stage { Stage }
import ./views/title { Title }
import ./views/which_climb { WhichClimbDialog }

// Nothing goes around the checks that are made for another tab's climb, or for its records.
claim never uses Storage.set except [
  saving.save,
  sound.toggle,
  summit_book.enter,
  summit_book.check_room,
  summit_book.forget,
  old_climbs.mark,
]

// Records are only forgotten when the player has agreed.
claim before summit_book.forget(_) { dialog.confirm returned true }

// So are camps. The only other way back is `Climb.restore`, which keeps them all.
claim before Climb.go_back_to(_, _) { dialog.confirm returned true }

// A checkpoint is only said to be saved once it's been found in the browser.
claim before toasts.show(_, kind, _) { kind != :success or saving.is_in_browser returned true }

view Page() {
  <main class="dark" on.keydown={press(event)} on.keyup={release(event)}>
    <Stage/>
    if game.is_on_title {
      <Title/>
    } else if game.climb.is_finished() {
      <Summit key={game.climbs_played}/>
    } else {
      <div class="hud"><ProgressLine/><Instruments/><Radio/><Toolbar/><Tip/><Tray/><Pad/></div>
    }
    match game.panel {
      some(:discard(part)) => <DiscardDialog part={part}/>
      some(:camps) => <CampsDialog/>
      some(:help) => <HelpDialog/>
      some(:which_climb) => <WhichClimbDialog/>
      some(:book) => <BookDialog/>
      none => {}
    }
    <dialog.ConfirmDialog/>
    <toasts.ToastList/>
    <tooltips.Tooltips/>
  </main>
}

fn press(key: KeyEvent) {
  if key.ctrl or key.meta or key.alt or not game.is_running { return }
  control = input.control_for(key.code) else return commands.press(key)
  key.prevent_default()

  // A key that's still down from before a crash or a dialog shouldn't launch the craft.
  if not key.repeat { input.hold(key.code, control) }
}

// Some browsers press the focused button when Space comes up, even if it was flying the craft.
fn release(key: KeyEvent) {
  if key.code == "Space" and game.is_running { key.prevent_default() }
  input.release(key.code)
}
