// Dust that the craft kicks up or the wind carries, and the pieces of a wreck. The pen is in world
// units.
import browser
import random { Rng }
import ../rules/climb { Climb }
import ../rules/part { Part }
import ../rules/physics { density, gravity }
import ../rules/vector { Vector, upward }
import ./helicopter
import ./paint { Color, Pen, disc, line }

data Mote { position: Vector, velocity: Vector, size: F64, age: F64 = 0.0 }
data Shard { part: Part, position: Vector, velocity: Vector, angle: F64 = 0.0 }

const mote_seconds = 1.3

pub type Dust {
  puffs: List<Mote> = [],
  streaks: List<Mote> = [],
  shards: List<Shard> = [],
  rng: Rng,
}

pub fn Dust.new() -> Dust { Dust { rng: random.new(1) } }

// A number from -1 to 1.
fn Dust.jitter(edit self) -> F64 { 2.0 * @rng.float() - 1.0 }

pub fn Dust.kick_up(edit self, position: Vector, count: Int, speed: F64) {
  for _ in 0..count {
    velocity = Vector { x: speed * @jitter(), y: 0.3 * speed * @rng.float() }
    size = 0.12 + 0.3 * @rng.float()
    @puffs.push(Mote { position: position + Vector { x: @jitter() }, velocity, size })
  }
}

pub fn Dust.shatter(edit self, climb: Climb) {
  for part in Part.all {
    if not climb.craft.kit.has(part) { continue }
    velocity = upward(@jitter()) * (4.0 + 2.5 * @jitter())
    @shards.push(Shard { part, position: climb.craft.position, velocity })
  }
}

pub fn Dust.advance(edit self, climb: Climb, seconds: F64) {
  @stir(climb, seconds)
  drift(edit @puffs, seconds, 1.6)
  drift(edit @streaks, seconds, 0.0)
  if climb.craft.stance is not :wrecked(_) { @shards.clear() }
  for edit shard in @shards { shard.fall(climb, seconds) }
}

// Thin air carries less dust, whether it's the rotors or the wind that moves it.
fn Dust.stir(edit self, climb: Climb, seconds: F64) {
  craft = climb.craft
  below = climb.mountain.surface(craft.position.x)
  air = density(craft.height())
  wash = craft.spin * max(1.0 - (craft.height() - below.y) / 8.0, 0.0) * (0.25 + air)
  if @rng.float() < 40.0 * wash * seconds { @kick_up(below, 2, 9.0) }
  if @rng.float() < 9.0 * climb.wind().abs() * seconds {
    position = craft.position + Vector { x: 45.0 * @jitter(), y: 24.0 * @jitter() }
    @streaks.push(Mote { position, velocity: Vector { x: 3.0 * climb.wind() }, size: 0.07 })
  }
}

fn drift(edit motes: List<Mote>, seconds: F64, slowing: F64) {
  for edit mote in motes {
    mote.position += mote.velocity * seconds
    mote.velocity *= (-slowing * seconds).exp()
    mote.age += seconds / mote_seconds
  }

  motes.retain(mote => mote.age < 1.0)
}

fn Shard.fall(edit self, climb: Climb, seconds: F64) {
  @velocity.y -= gravity * seconds
  next = @position + @velocity * seconds
  if next.y > climb.mountain.ground_at(next.x) + 0.25 {
    @position = next
    @angle += 1.5 * @velocity.x * seconds
  } else if @position.y + @velocity.y * seconds > climb.mountain.ground_at(@position.x) + 0.25 {
    @velocity.x *= -0.3
  } else {
    @velocity = Vector { x: 0.4 * @velocity.x, y: -0.3 * @velocity.y }
  }
}

pub fn Dust.draw_wind(self, pen: Pen, color: Color) {
  for mote in @streaks {
    tail = mote.position - mote.velocity * 0.2
    opacity = 1.8 * mote.age * (1.0 - mote.age)
    line(pen, color.css(opacity), mote.size, [(tail.x, tail.y), (mote.position.x, mote.position.y)])
  }
}

pub fn Dust.draw(self, pen: Pen, color: Color) {
  for shard in @shards {
    pen.save()
    pen.translate(shard.position.x, shard.position.y)
    pen.rotate(-shard.angle)
    helicopter.draw_loose(pen, shard.part)
    pen.restore()
  }

  for mote in @puffs {
    size = mote.size * (1.0 + 2.5 * mote.age)
    disc(pen, color.css(0.4 * (1.0 - mote.age)), mote.position.x, mote.position.y, size)
  }
}
