// One attempt on one mountain: the craft, the route that it has taken, and its checkpoints.
import json { Json }
import ./camp { Camp }
import ./craft { Controls, Craft, Event }
import ./kit { Kit, Piece }
import ./mountain { Mountain, Seed }
import ./part { Part }
import ./physics { ticks_per_second }
import ./vector { Vector }

// The route gets a new point each time that the craft has gone this far.
const route_spacing = 1.5

pub data Waypoint is Json { x: F64, y: F64, is_hop: Bool = false }

// The kit has both the parts on the craft and those on the ground, so a checkpoint restores both.
pub data Checkpoint is Json {
  camp: Camp,
  kit: Kit,
  x: F64,
  route_size: Size,
  // The clock when the camp first became a checkpoint. Base camp has none, and nor do older saves.
  arrival_ticks: Size? = none,
}

// All that's needed to carry on another day.
pub data Logbook is Json {
  seed: Seed,
  earlier: List<Checkpoint>,
  latest: Checkpoint,
  route: List<Waypoint>,
  ticks: Size,
  crashes: Size,
}

// This is some 300,000 years of ticks, and leaves a count plenty of room to go on.
const largest_saved_count = 1 << 50

// Only a damaged logbook isn't sound.
pub fn Logbook.is_sound(self) -> Bool {
  claim if result { @has_its_route() }

  (back, front) = Mountain(@seed).bounds()
  @has_its_route()
    and (@earlier + [@latest]).all(saved => back <= saved.x <= front)
    and max(@ticks, @crashes) <= largest_saved_count
}

pub fn Logbook.is_finished(self) -> Bool { @latest.camp == :summit }
pub fn Logbook.grams(self) -> Int { @latest.kit.grams }
pub fn Logbook.seconds(self) -> Int { @ticks / ticks_per_second }

// This is none if the climb skipped that camp.
pub fn Logbook.checkpoint_at(self, camp: Camp) -> Checkpoint? {
  claim (result is none) == (@latest.camp != camp and @earlier.all(saved => saved.camp != camp))
  claim if result is some(found) {
    found.camp == camp
      and (identical(found, @latest) or any saved in @earlier { identical(found, saved) })
  }

  if @latest.camp == camp { @latest } else { @earlier.first_where(saved => saved.camp == camp) }
}

pub fn Logbook.has_its_route(self) -> Bool {
  @latest.route_size <= @route.size and are_in_route_order(@earlier, @latest)
}

// Each checkpoint was saved at least as far along the route as the one before it.
fn are_in_route_order(earlier: [Checkpoint], latest: Checkpoint) -> Bool {
  earlier.is_sorted_by(saved => saved.route_size)
    and earlier.all(saved => saved.route_size <= latest.route_size)
}

pub type Climb {
  pub readonly mountain: Mountain,
  pub readonly craft: Craft,
  pub readonly earlier: List<Checkpoint> = [],
  pub readonly latest: Checkpoint,
  pub readonly route: List<Waypoint> = [],
  pub readonly ticks: Size = 0,
  pub readonly crashes: Size = 0,
  // Whether the craft last left the ground by a hop.
  pub readonly is_hopping: Bool = false,
}
  // The route still has all that any checkpoint remembers of it.
  claim @latest.route_size <= @route.size and are_in_route_order(@earlier, @latest)

pub fn Climb.new(seed: Seed) -> Climb {
  claim result.route.is_empty() and result.craft.kit.pieces.is_empty()

  mountain = Mountain(seed)
  start = Checkpoint { camp: :base, kit: Kit(), x: mountain.flag(:base).x, route_size: 0 }
  Climb { craft: Craft.parked(start.kit, mountain, start.x), mountain, latest: start }
}

pub fn Climb.checkpoints(self) -> List<Checkpoint> { @earlier + [@latest] }
pub fn Climb.is_finished(self) -> Bool { @latest.camp == :summit }
pub fn Climb.seconds(self) -> Int { @ticks / ticks_per_second }
pub fn Climb.is_at_stop(self) -> Bool { @craft.stance == :resting and not @is_finished() }

fn Climb.footing(self) -> F64 { @craft.footing(@mountain) }

// The camp whose pad the craft is on, or over.
pub fn Climb.camp(self) -> Camp? { @mountain.camp_at(@footing()) }

// The camp that this part of the mountain leads up to.
pub fn Climb.goal(self) -> Camp { @mountain.camp_ahead(@footing()) }

pub fn Climb.wind(self) -> F64 { @wind_ahead(@craft, 0) }

// The wind that a craft would meet where it is, this many ticks from now. Gusts come and go, and
// blow both ways.
pub fn Climb.wind_ahead(self, craft: Craft, ticks: Size) -> F64 {
  time = F64(@ticks + ticks) / F64(ticks_per_second) + F64(@mountain.seed)
  stage = @mountain.camp_ahead(craft.footing(@mountain))
  stage.gusts * (2.6 * (0.37 * time).sin() + 1.4 * (1.1 * time).sin())
}

// The wind that's foreseen is the one that blows when the craft gets there.
pub proof fn wind_comes_as_foreseen(now: Climb, later: Climb, ticks: Size) {
  require identical(later.mountain, now.mountain) and later.ticks == now.ticks + ticks

  claim identical(later.wind(), now.wind_ahead(later.craft, ticks))
}

pub fn Climb.tick(edit self, controls: Controls) -> Event? {
  claim terminates
  claim identical(@craft.kit.pieces, old @craft.kit.pieces)

  // The craft makes one tick, so all that `Craft.tick` claims is true of the game.
  claim identical(@mountain, old @mountain)
  claim if old @is_finished() or old @craft.stance is :wrecked(_) {
    identical(self, old self) and result is none
  } else {
    identical((@craft, result), ticked(old @craft, @mountain, controls, old @wind()))
      and @ticks == old @ticks + 1
  }

  // The checkpoint is either left alone, or it holds just what the craft has now.
  claim identical(@latest, old @latest) or identical(@latest.kit, @craft.kit)

  // The checkpoints of lower camps are kept just as they were saved.
  claim if @latest.camp == old @latest.camp {
    identical(@earlier, old @earlier)
  } else {
    identical(@earlier, old @checkpoints())
  }

  // A camp keeps the clock that it was first reached at.
  claim if @latest.camp == old @latest.camp {
    @latest.arrival_ticks == old @latest.arrival_ticks
  } else {
    @latest.arrival_ticks == @ticks
  }

  // Landing at a camp or leaving it saves one, unless a higher camp has been reached.
  claim if result is some(:landed | :took_off | :hopped)
      and @mountain.camp_at(@footing()) is some(camp) {
    Int(camp) < Int(old @latest.camp)
      or (@latest.camp == camp
        and identical(@latest.kit, @craft.kit)
        and @latest.route_size == @route.size)
  }

  // Nothing else saves one, and it's saved at the camp where the craft is.
  claim identical(@latest, old @latest)
    or (result is some(:landed | :took_off | :hopped)
      and identical(@latest.x, @footing())
      and @mountain.camp_at(@latest.x) == @latest.camp)

  // A crash is never saved, and falling back to a lower camp doesn't cost a higher checkpoint.
  claim if @craft.stance is :wrecked(_) { identical(@latest, old @latest) }
  claim Int(@latest.camp) >= Int(old @latest.camp)

  // The route only ever gains the place where the craft is, and does at every takeoff, hop, bump,
  // landing and crash.
  claim identical(@route, old @route + [@here()])
    or (identical(@route, old @route) and result is none)
  claim @is_hopping == (result == :hopped or (old @is_hopping and result != :took_off))

  // The craft never gets far from the end of its route, and a checkpoint remembers all of it.
  claim old @is_finished() or old @craft.stance is :wrecked(_) or @is_at_end_of_route()
  claim identical(@latest, old @latest) or @latest.route_size == @route.size

  if @is_finished() or @craft.stance is :wrecked(_) { return none }
  event = @craft.tick(@mountain, controls, @wind())
  @ticks += 1
  if event is some(:took_off | :hopped) { @is_hopping = event == :hopped }
  if event == :crashed { @crashes += 1 }
  @extend_route(is_turning_point: event is not none)

  // Saving at takeoff too means that a crash doesn't undo the charging and the choices made at
  // camp.
  if event is some(:landed | :took_off | :hopped) { @save_if_at_camp() }
  event
}

// A claim can't edit a craft, so it calls this.
fn ticked(take craft: Craft, mountain: Mountain, controls: Controls, wind: F64) -> (Craft, Event?) {
  event = craft.tick(mountain, controls, wind)
  (craft, event)
}

spec fn Climb.here(self) -> Waypoint {
  Waypoint {
    x: @craft.position.x.round_to(1),
    y: @craft.position.y.round_to(1),
    is_hop: @is_hopping,
  }
}

spec fn Climb.is_at_end_of_route(self) -> Bool {
  last = @route.last() else return false
  is_far = (@craft.position - Vector { x: last.x, y: last.y }).length() >= 1.5
  identical(last, @here()) or not is_far
}

fn Climb.extend_route(edit self, is_turning_point: Bool = false) {
  here = @craft.position
  is_far = if @route.last() is some(last) {
    (here - Vector { x: last.x, y: last.y }).length() >= route_spacing
  } else {
    true
  }

  if is_far or is_turning_point {
    @route.push(Waypoint { x: here.x.round_to(1), y: here.y.round_to(1), is_hop: @is_hopping })
  }
}

fn Climb.save_if_at_camp(edit self) {
  camp = @camp() else return
  if Int(camp) < Int(@latest.camp) { return }
  arrival_ticks = if camp == @latest.camp { @latest.arrival_ticks } else { some(@ticks) }
  saved = Checkpoint {
    camp,
    kit: @craft.kit,
    x: @footing(),
    route_size: @route.size,
    arrival_ticks,
  }

  if camp != @latest.camp { @earlier.push(@latest) }
  @latest = saved
}

// Leaves a part on the ground where the craft stands. Returns false if that can't be done now.
pub fn Climb.discard(edit self, part: Part) -> Bool {
  spec is_at_stop = old @craft.stance == :resting and old @latest.camp != :summit
  claim result == (is_at_stop and part.is_removable and old @craft.kit.has(part))
  claim if not result { identical(self, old self) }
  claim if result {
    identical(@craft.kit.pieces, old @craft.kit.pieces + [Piece { part, x: @footing() }])
  }

  // Only the kit changes, and it gains no charge.
  claim identical(self, Climb { ..old self, craft: Craft { ..old @craft, kit: @craft.kit } })
  claim @craft.kit.charge == min(old @craft.kit.charge, @craft.kit.capacity())

  @is_at_stop() and @craft.kit.discard(part, @footing())
}

// Eases off the hop spring without hopping.
pub fn Climb.unwind(edit self) {
  claim identical(self, Climb { ..old self, craft: Craft { ..old @craft, crouch: 0.0 } })

  @craft.crouch = 0.0
}

spec fn Climb.is_parked_at_checkpoint(self) -> Bool {
  identical(@craft, Craft.parked(@latest.kit, @mountain, @latest.x))
}

// Goes back to the latest checkpoint. The clock isn't turned back.
pub fn Climb.restore(edit self) {
  claim identical(@craft.kit, old @latest.kit) and @craft.stance == :resting
  claim @is_parked_at_checkpoint() and identical(@mountain, old @mountain)
  claim identical(@latest, old @latest) and identical(@earlier, old @earlier)

  // It's back where it was saved, and what it has flown since is rubbed out.
  claim (@craft.position.x == @latest.x or @latest.x.is_nan())
    and identical(@route, (old @route)[..@latest.route_size])

  @craft = Craft.parked(@latest.kit, @mountain, @latest.x)
  @route.truncate(@latest.route_size)
}

// Goes back to one of `checkpoints()`, and forgets those above it.
pub fn Climb.go_back_to(edit self, index: Size) {
  require index <= @earlier.size
  claim identical(@craft.kit, (old @checkpoints())[index].kit)
  claim identical(@checkpoints(), (old @checkpoints())[..index + 1])
  claim @is_parked_at_checkpoint() and identical(@mountain, old @mountain)
  claim (@craft.position.x == @latest.x or @latest.x.is_nan())
    and identical(@route, (old @route)[..@latest.route_size])

  if index < @earlier.size {
    @latest = @earlier[index]
    @earlier.truncate(index)
  }

  @restore()
}

pub fn Climb.logbook(self) -> Logbook {
  claim identical(result.latest, @latest) and identical(result.earlier, @earlier)
  claim identical(result.route, @route[..@latest.route_size]) and result.seed == @mountain.seed
  claim result.ticks == @ticks and result.crashes == @crashes and result.has_its_route()

  route = @route[..@latest.route_size]
  Logbook {
    seed: @mountain.seed,
    earlier: @earlier,
    latest: @latest,
    route,
    ticks: @ticks,
    crashes: @crashes,
  }
}

// Carries on from a logbook's latest checkpoint.
pub fn Climb.resume(take logbook: Logbook) -> Climb {
  require logbook.has_its_route()
  claim identical(result.craft.kit, old logbook.latest.kit) and result.is_parked_at_checkpoint()
  claim identical(result.latest, old logbook.latest)
    and identical(result.earlier, old logbook.earlier)
  claim identical(result.route, old logbook.route) and result.mountain.seed == old logbook.seed
  claim result.ticks == old logbook.ticks and result.crashes == old logbook.crashes

  Logbook { seed, earlier, latest, route, ticks, crashes } = take logbook
  mountain = Mountain(seed)
  craft = Craft.parked(latest.kit, mountain, latest.x)
  Climb { mountain, craft, earlier, latest, route, ticks, crashes }
}
