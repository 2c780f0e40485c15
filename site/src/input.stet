// What the player is holding down.
import ./rules/craft { Controls, Steering }

pub type Control = spin | left | right

// Each key or finger is kept apart, so letting go of one doesn't release another that does the
// same.
var held = Map<Text, Control>()

pub live controls = Controls { spins: is_held(:spin), steering: steering() }

pub fn is_held(control: Control) -> Bool { @held.any((_, other) => other == control) }

fn steering() -> Steering {
  match (is_held(:left), is_held(:right)) {
    (true, false) => :left
    (false, true) => :right
    else => :straight
  }
}

// Keys go by their place on the keyboard, so WASD has the same shape in every layout.
pub table control_for(code: Str) -> Control? {
  "ArrowUp" or "KeyW" or "Space" => :spin
  "ArrowLeft" or "KeyA"          => :left
  "ArrowRight" or "KeyD"         => :right
  else                           => none
}

pub fn hold(source: Str, control: Control) { @held[source] = control }
pub fn release(source: Str) { _ = @held.swap_remove(source) }
pub fn release_all() { @held = Map() }
