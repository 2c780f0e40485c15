// How long a climb has taken, and how much of its stage is left.
import ./camp { Camp }
import ./climb { Climb }
import ./mountain { units_per_mile }

// `hundredths_up` is in hundredths of a mile, and is negative when the camp's pad is lower.
pub data Progress { seconds: Int, camp: Camp, hundredths_up: Int? }

pub fn progress(climb: Climb) -> Progress {
  // The time is in whole seconds, and is the one that the picture and a record would have.
  claim result.seconds == climb.ticks / 120
  claim result.seconds == climb.seconds() and result.seconds == climb.logbook().seconds()

  // The camp goes by where the craft is, and never differs from Mission Control's.
  claim result.camp == climb.mountain.camp_ahead(climb.craft.footing(climb.mountain))
  claim result.camp == climb.goal()

  // The distance would give the height away, so it needs the gauge.
  claim (result.hundredths_up is none) == not climb.craft.kit.has(:gauge)

  // It's the nearest hundredth of a mile, which is 0.3 units, from the craft's feet to the pad.
  spec rise = climb.mountain.flag(result.camp).y - (climb.craft.position.y - 1.3)
  claim if result.hundredths_up is some(hundredths) and -480.0 <= rise <= 480.0 {
    (0.3 * F64(hundredths) - rise).abs() <= 0.1501
  }

  camp = climb.goal()
  Progress { seconds: climb.seconds(), camp, hundredths_up: hundredths_up_to(camp, climb) }
}

fn hundredths_up_to(camp: Camp, climb: Climb) -> Int? {
  if not climb.craft.kit.has(:gauge) { return none }
  miles = (climb.mountain.flag(camp).y - climb.craft.height()) / units_per_mile
  (miles * 100.0).round().to_int() else panic("the craft has no height")
}
