// All the help that comes from Mission Control, and so goes with the radio.
import ./camp { Camp }
import ./climb { Climb }

// The camp to head for, and the most that the craft should weigh to get there.
pub data Signal { goal: Camp, weight_limit: Int }

// `weight_limit` is that of the stage that the craft is on.
pub fn signal(climb: Climb, weight_limit: Int) -> Signal? {
  claim (result is none) == not climb.craft.kit.has(:radio)
  claim if result is some(heard) { heard == Signal { goal: climb.goal(), weight_limit } }

  if climb.craft.kit.has(:radio) { Signal { goal: climb.goal(), weight_limit } } else { none }
}

// The camp that the arrow points at.
pub fn beacon(climb: Climb) -> Camp? {
  claim (result is none) == (not climb.craft.kit.has(:radio) or climb.craft.stance is :wrecked(_))
  claim if result is some(camp) { camp == climb.goal() }

  if not climb.craft.kit.has(:radio) or climb.craft.stance is :wrecked(_) { return none }
  climb.goal()
}
