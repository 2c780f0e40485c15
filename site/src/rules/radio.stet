// All the help that comes from Mission Control, and so goes with the radio.
import ./book { Records }
import ./camp { Camp }
import ./climb { Climb }
import ./physics { ticks_per_second }

// The camp to head for, and the most that the craft should weigh to get there.
pub data Signal { goal: Camp, weight_limit: Int }

// `weight_limit` is that of the stage that the craft is on.
pub fn signal(climb: Climb, weight_limit: Int) -> Signal? {
  claim (result is none) == not climb.craft.kit.has(:radio)
  claim if result is some(heard) { heard == Signal { goal: climb.goal(), weight_limit } }

  if climb.craft.kit.has(:radio) { Signal { goal: climb.goal(), weight_limit } } else { none }
}

// How a climb stands against the mountain's records, at its latest camp.
pub data Race { seconds_ahead: Int? = none, heaviest_grams: Int? = none }

pub fn race(climb: Climb, records: Records) -> Race {
  spec is_heard = climb.craft.kit.has(:radio) and climb.latest.camp != :base
  claim if not is_heard {
    result.seconds_ahead is none and result.heaviest_grams is none
  }

  // Each time is cut to whole seconds before they're compared.
  claim if is_heard
      and records.fastest.checkpoint_at(climb.latest.camp) is some(saved)
      and saved.arrival_ticks is some(theirs)
      and climb.latest.arrival_ticks is some(ours) {
    result.seconds_ahead is some(lead) and lead == theirs / 120 - ours / 120
  } else {
    result.seconds_ahead is none
  }

  claim if is_heard and records.heaviest.checkpoint_at(climb.latest.camp) is some(saved) {
    result.heaviest_grams == saved.kit.grams
  } else {
    result.heaviest_grams is none
  }

  if not climb.craft.kit.has(:radio) or climb.latest.camp == :base { return Race {} }
  Race {
    seconds_ahead: seconds_ahead(climb, records),
    heaviest_grams: records.heaviest.checkpoint_at(climb.latest.camp)?.kit.grams,
  }
}

fn seconds_ahead(climb: Climb, records: Records) -> Int? {
  theirs = try (try records.fastest.checkpoint_at(climb.latest.camp)).arrival_ticks
  ours = try climb.latest.arrival_ticks
  theirs / ticks_per_second - ours / ticks_per_second
}

// The camp that the arrow points at.
pub fn beacon(climb: Climb) -> Camp? {
  claim (result is none) == (not climb.craft.kit.has(:radio) or climb.craft.stance is :wrecked(_))
  claim if result is some(camp) { camp == climb.goal() }

  if not climb.craft.kit.has(:radio) or climb.craft.stance is :wrecked(_) { return none }
  climb.goal()
}
