// The state of the game, and the things that a player can do to it.
import ./draw/paint { Pen }
import ./draw/scene { Scene }
import ./input
import ./rules/climb { Climb }
import ./rules/physics { tick_seconds }

pub var climb = Climb(1)
var scene = Scene(@climb)

// Time that has passed, but is less than a whole tick.
var unspent_seconds = 0.0

pub fn advance(seconds: F64) {
  @unspent_seconds += seconds
  while @unspent_seconds >= tick_seconds / 2.0 {
    @unspent_seconds -= tick_seconds
    _ = @climb.tick(input.controls)
  }

  @scene.advance(@climb, seconds)
}

pub fn draw(pen: Pen, width: F64, height: F64) {
  @scene.resize(width, height)
  @scene.draw(pen, @climb)
}
