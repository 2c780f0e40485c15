// Thin Air Ascent: fly a helicopter up Olympus Mons, leaving parts behind as the air thins.
import ./input
import ./views/stage { Stage }

view Page() {
  <main class="dark" on.keydown={press(event)} on.keyup={input.release(event.code)}>
    <Stage/>
  </main>
}

fn press(key: KeyEvent) {
  if key.ctrl or key.meta or key.alt { return }
  control = input.control_for(key.code) else return
  key.prevent_default()
  input.hold(key.code, control)
}
