// Thin Air Ascent: fly a helicopter up Olympus Mons, leaving parts behind as the air thins.
import widgets/dialog
import widgets/toasts
import widgets/tooltips
import ./game
import ./input
import ./views/instruments { Instruments }
import ./views/tray { DiscardDialog, Tray }
import ./views/stage { Stage }
import ./views/title { Title }

view Page() {
  <main class="dark" on.keydown={press(event)} on.keyup={input.release(event.code)}>
    <Stage/>
    if game.is_on_title {
      <Title/>
    } else {
      <div class="hud"><Instruments/><Tray/></div>
    }
    if game.panel is some(:discard(part)) { <DiscardDialog part={part}/> }
    <dialog.ConfirmDialog/>
    <toasts.ToastList/>
    <tooltips.Tooltips/>
  </main>
}

fn press(key: KeyEvent) {
  if key.ctrl or key.meta or key.alt or not game.is_running { return }
  control = input.control_for(key.code) else return
  key.prevent_default()
  input.hold(key.code, control)
}
