// What happens on each frame: the game catches up with the clock, and is drawn.
import ./draw/paint { Pen }
import ./draw/scene { Scene }
import ./game
import ./input
import ./rules/climb { Waypoint }
import ./rules/physics { tick_seconds }
import ./sound
import ./summit_book

var scene = Scene(game.climb)

// How far the clock is from the latest tick, which is at most half a tick either way.
var unspent_seconds = 0.0

task start_each_climb_with_a_new_scene {
  restart on game.climbs_played

  @scene = Scene(game.climb)
}

live is_climbing = not game.is_on_title and not game.climb.is_finished()

pub fn advance(seconds: F64) {
  @unspent_seconds += seconds
  while @unspent_seconds >= tick_seconds / 2.0 {
    @unspent_seconds -= tick_seconds
    if game.is_running and game.tick() is some(event) { @scene.show(event, game.climb) }
  }

  @scene.advance(game.climb, seconds, not @is_climbing)
  if game.is_running {
    sound.run_rotors(game.climb.craft.spin, physics.density(game.climb.craft.height()))
  }
}

pub fn draw(pen: Pen, width: F64, height: F64) {
  @scene.resize(width, height)
  seed = game.climb.mountain.seed
  raced: [Waypoint] = if @is_climbing and summit_book.book.mountains.get(seed) is some(records) {
    records.fastest.route
  } else {
    []
  }

  @scene.draw(pen, game.climb, raced, if game.is_running { @unspent_seconds } else { 0.0 })
  if @is_climbing { @scene.draw_guides(pen, game.climb, input.controls) }
}
