// Checks the camera's line against what the craft then does.
import ../helpers { checkpoint, logbook_at }
import ./camp { Camp }
import ./climb { Climb, Logbook }
import ./craft { Controls }
import ./outlook { Forecast, forecast }
import ./part { Part }

fn hold(edit climb: Climb, controls: Controls, ticks: Int) {
  for _ in 0..ticks { _ = climb.tick(controls) }
}

// A craft that has settled at a flag on mountain 1, and has just charged up to `percent`.
fn settled(camp: Camp, missing: [Part], percent: Int, ticks: Size = 0) -> Climb {
  kit = checkpoint(camp, missing).kit
  spent = u16(kit.charge - percent * 1000 + 60 * kit.solar_rate())
  var climb = Climb.resume(Logbook { ..logbook_at(checkpoint(camp, missing, spent: spent)), ticks })
  hold(edit climb, Controls {}, 60)
  climb
}

fn line_of(climb: Climb) -> Forecast { forecast(climb, Controls {}) else panic("there's no line") }

test "a long hop at Lava Falls is followed to its wreck, whatever the wind" {
  for second in 0..60 {
    climb = settled(:lava, [:battery, :solar_wing], 60, ticks: second * 120)
    line = line_of(climb)
    end = line.path.last() else panic("the line is empty")
    expect climb.craft.kit.grams == 1440 and climb.craft.kit.charge == 60_000
    expect line.ending is :wrecked(_)
    expect (climb.mountain.nearest_ground(end) - end).length() < 1.3
  }
}
