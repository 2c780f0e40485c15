// Picks the one thing that the player most needs to be told.
import ./climb { Climb }
import ./craft { Crash }

pub type Advice =
  | wrecked(Crash)
  | stranded
  | too_heavy
  | in_shade
  | charging
  | how_to_fly
  | how_to_hop

// It takes about this much charge to get out of a shadow.
const least_useful_charge = 3000
const low_charge = 30_000

// `weight_limit` is that of the stage that the craft is on.
pub fn advice(climb: Climb, weight_limit: Int) -> Advice? {
  // The warning gives Mission Control's limit away, so it needs the radio.
  spec is_over_limit = climb.craft.kit.has(:radio) and climb.craft.kit.grams > weight_limit
  claim if result == :too_heavy { is_over_limit }
  claim if is_over_limit and climb.is_at_stop() { result is some(:too_heavy | :stranded) }

  craft = climb.craft
  if craft.stance is :wrecked(crash) { return :wrecked(crash) }
  if not climb.is_at_stop() { return none }
  if not craft.is_in_sun(climb.mountain) and craft.kit.charge < least_useful_charge {
    return :stranded
  }

  if craft.kit.has(:radio) and craft.kit.grams > weight_limit { return :too_heavy }
  if not craft.is_in_sun(climb.mountain) { return :in_shade }
  if craft.kit.charge < low_charge { return :charging }
  if not craft.can_fly() and is_new_to_hopping(climb) { return :how_to_hop }
  if climb.latest.camp == :base { :how_to_fly } else { none }
}

// Without the radio, nothing can be learned about the limit from any tip, or from the lack of one.
pub proof fn limit_goes_with_the_radio(climb: Climb, limit: Int, other_limit: Int) {
  require not climb.craft.kit.has(:radio)

  claim advice(climb, limit) == advice(climb, other_limit)
}

// The lesson stays up for the first two hops or so.
fn is_new_to_hopping(climb: Climb) -> Bool { climb.route.count(point => point.is_hop) < 50 }
