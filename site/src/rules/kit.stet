// What the helicopter carries: its parts, and the charge in its batteries.
import json { Json }
import ./part { Part }

pub const launch_grams = 1800

// Charge is counted in whole units, so that it's saved and restored exactly.
pub const full_charge = 100_000
const main_battery_charge = 60_000

// A part that was left behind, and how far along the mountain it lies.
pub data Piece is Json { part: Part, x: F64 }

// A part is attached unless it's one of the pieces, so it can't be in both places or in neither.
pub type Kit { pub readonly pieces: List<Piece>, pub readonly grams: Int, pub readonly charge: Int }
  // The mass is the exact sum of the parts that are still attached.
  claim @grams == Part.all.sum(part => if is_among(part, @pieces) { 0 } else { part.grams })

  // No gram is lost or counted twice, and what the craft can't fly without stays on it.
  claim @grams + @pieces.sum(piece => piece.part.grams) == launch_grams
  claim every piece in @pieces { piece.part.is_removable }

  // It never holds more charge than its batteries have room for.
  claim 0 <= @charge <= if is_among(:battery, @pieces) { main_battery_charge } else { full_charge }

pub Kit is Json

fn is_among(part: Part, pieces: [Piece]) -> Bool { pieces.any(piece => piece.part == part) }

pub fn Kit.new() -> Kit {
  claim every part: Part { result.has(part) }
  claim result.charge == full_charge

  Kit { pieces: [], grams: launch_grams, charge: full_charge }
}

pub fn Kit.has(self, part: Part) -> Bool { not is_among(part, @pieces) }

// Returns false if the part has already gone, or can't be taken off.
pub fn Kit.discard(edit self, part: Part, x: F64) -> Bool {
  claim result == (part.is_removable and old @has(part))
  claim if not result { identical(self, old self) }
  claim if result { not @has(part) and @grams == old @grams - part.grams }
  claim if result { identical(@pieces, old @pieces + [Piece { part, x }]) }
  claim every other: Part { other == part or @has(other) == old @has(other) }
  claim @charge == min(old @charge, @capacity())

  if not part.is_removable or not @has(part) { return false }
  @pieces.push(Piece { part, x })
  @grams -= part.grams
  if part == :battery { @charge = min(@charge, main_battery_charge) }
  true
}

// Takes the whole amount, or else takes nothing and returns false.
pub fn Kit.spend(edit self, amount: u16) -> Bool {
  claim result == (old @charge >= amount)
  claim @charge == old @charge - if result { Int(amount) } else { 0 }
  claim identical(@pieces, old @pieces)

  if @charge < amount { return false }
  @charge -= amount
  true
}

// Adds one tick's worth of sunlight.
pub fn Kit.bask(edit self) {
  claim @charge == min(old @charge + old @solar_rate(), @capacity())
  claim identical(@pieces, old @pieces)

  @charge = min(@charge + @solar_rate(), @capacity())
}

// Each kind of help below is worked out from the parts whenever it's needed, and is never stored.
// That's why a part stops working the moment that it's discarded.

pub fn Kit.capacity(self) -> Int {
  if @has(:battery) { full_charge } else { main_battery_charge }
}

// The airframe has a small cell of its own, so the craft can always charge in the sun.
pub fn Kit.solar_rate(self) -> Int {
  if @has(:solar_wing) { 270 } else { 90 }
}

pub fn Kit.legs(self) -> Int { [Part.rear_leg, Part.front_leg].count(leg => @has(leg)) }

// The fastest that the craft can come down on the ground and survive.
pub fn Kit.safe_landing_speed(self) -> F64 {
  match @legs() {
    2 => 12.0
    1 => 10.0
    else => 8.0
  }
}

// The fastest that it can run into a cliff and survive.
pub fn Kit.safe_bump_speed(self) -> F64 {
  if @has(:cage) { 14.0 } else { 7.0 }
}

// Whatever else has gone, losing one of these parts makes the craft worse at that part's job.
pub proof fn help_goes_with_its_part(before: Kit, part: Part, x: F64) {
  require part.is_removable and before.has(part)

  spec after = without(before, part, x)
  claim (after.capacity() < before.capacity()) == (part == :battery)
  claim (after.solar_rate() < before.solar_rate()) == (part == :solar_wing)
  claim (after.safe_bump_speed() < before.safe_bump_speed()) == (part == :cage)
  claim (after.safe_landing_speed() < before.safe_landing_speed())
    == (part is :rear_leg | :front_leg)
}

// The kit as it would be if the part were left behind.
pub fn without(take kit: Kit, part: Part, x: F64) -> Kit {
  _ = kit.discard(part, x)
  kit
}
