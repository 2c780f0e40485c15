import ../helpers { checkpoint, logbook_at }
import ./climb { fly_to, land_at }
import ./mountain { Seed }
import ./part { removable_parts }
import ./report
import ./vector { Vector }

fn words(climb: Climb) -> Text { report.next_camp(progress(climb)) }

// The craft is in the air on mountain 1, `offset` from a flag. A pad reaches 7 units each way.
fn flying(camp: Camp, offset: F64, miles: F64) -> Climb {
  var climb = Climb(1)
  fly_to(edit climb, Vector { x: climb.mountain.flag(camp).x + offset, y: miles * 30.0 })
  climb
}

test "the next camp goes by where the craft is, and not by where it has landed" {
  expect words(flying(:foothills, 0.0, 1.0)) == "Under the Scarp is 1.10 mi up"
  expect words(flying(:foothills, -7.0, 1.0)) == "Under the Scarp is 1.10 mi up"
  expect words(flying(:foothills, -8.1, 1.0)) == "Lycus Foothills is 0.10 mi down"

  var climb = Climb.resume(logbook_at(checkpoint(:lava)))
  land_at(edit climb, climb.mountain.flag(:foothills).x)
  expect words(climb) == "Under the Scarp is 1.20 mi up"
}

test "a camp is down or level until the craft gets to its pad" {
  expect words(flying(:brink, -8.1, 3.95)) == "The Brink is 0.25 mi down"
  var climb = flying(:brink, -8.1, 3.7)
  expect words(climb) == "Level with The Brink"
  land_at(edit climb, climb.mountain.flag(:brink).x - 6.0)
  expect words(climb) == "Lava Falls is 1.80 mi up"
}

test "a craft that's perched on the lip of a pad's cliff is at that pad" {
  var climb = flying(:brink, -7.3, 3.71)
  land_at(edit climb, climb.craft.position.x)
  expect climb.craft.position.x < climb.mountain.flag(:brink).x - 7.0
  expect climb.latest.camp == :brink and words(climb) == "Lava Falls is 1.80 mi up"
}

test "the first and last camps have nothing beyond them" {
  expect words(flying(:base, -20.0, 0.0)) == "Level with Base Camp"
  expect words(flying(:summit, 0.0, 13.7)) == "The Summit is 0.10 mi down"
  expect words(flying(:summit, 7.0, 13.6)) == "Level with The Summit"
}

test "the distance is to the nearest hundredth of a mile, on either side" {
  (miles, expected) = each(
    (2.7049, "The Brink is 1.00 mi up"),
    (3.69499, "The Brink is 0.01 mi up"),
    (3.69501, "Level with The Brink"),
    (3.70499, "Level with The Brink"),
    (3.70501, "The Brink is 0.01 mi down"),
    (4.7449, "The Brink is 1.04 mi down"),
  )
  expect words(flying(:brink, -9.0, miles)) == expected
}

test "from each pad of any mountain, the following camp is as far up as its miles say" (
  seed: Seed,
) {
  var climb = Climb(seed)
  for camp in Camp.all {
    next = camp.next() else break
    land_at(edit climb, climb.mountain.flag(camp).x)
    expect words(climb) == "{next.label} is {(next.miles - camp.miles).to_fixed(2)} mi up"
  }
}

test "the distance goes with the height gauge, and with no other part" {
  for part in removable_parts {
    climb = Climb.resume(logbook_at(checkpoint(:scarp, [part])))
    expect words(climb)
      == if part == :gauge { "The Brink is next" } else { "The Brink is 1.60 mi up" }
  }
}

test "the time is never rounded up, and has no hours" {
  (ticks, expected) =
    each((0, "0:00"), (16_188, "2:14"), (16_199, "2:14"), (16_200, "2:15"), (439_800, "61:05"))
  var logbook = logbook_at(checkpoint(:scarp))
  logbook.ticks = ticks
  expect report.clock(progress(Climb.resume(logbook)).seconds) == expected
}
