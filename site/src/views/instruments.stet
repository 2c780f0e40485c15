// The readouts in the top left corner.
import icons { Icon }
import ../game
import ../rules/air { feet_per_mile, lift_grams }
import ../rules/kit { full_charge }
import ../rules/mountain { feet_at }
import ../rules/physics

// The lift bar is full at this many grams.
const lift_scale = 3600

pub view Instruments() {
  live craft = game.climb.craft

  <section class="instruments glass" aria-label="Instruments">
    <div class="headline">
      <p class="height" class.is-gone={@craft.gauge_reading() is none}>
        <span class="eyebrow">"Height "</span>
        <strong>
          if @craft.gauge_reading() is some(feet) {
            "{(F64(feet) / F64(feet_per_mile)).to_fixed(2)} mi"
          } else {
            "No gauge"
          }
        </strong>
      </p>
      <p class="air">
        <span class="eyebrow">"Air "</span>
        <strong>"{(100.0 * physics.density(@craft.height())).to_fixed(0)}%"</strong>
      </p>
    </div>
    <Lift
      lift={lift_grams(feet_at(@craft.height()))}
      grams={@craft.kit.grams}
      can_fly={@craft.can_fly()}
    />
    <Charge
      percent={@craft.kit.charge * 100 / full_charge}
      room={@craft.kit.capacity() * 100 / full_charge}
      is_sunny={@craft.is_in_sun(game.climb.mountain)}
    />
  </section>
}

// The bar is the lift, and the mark on it is the craft's mass.
view Lift(lift: Int, grams: Int, can_fly: Bool) {
  <div class="meter lift" class.is-low={not can_fly}>
    <p>
      <span>"Lift " <b>"{lift.with_commas()} g"</b></span>
      <span>"Mass " <b>"{grams.with_commas()} g"</b></span>
    </p>
    <div class="bar">
      <div class="level" style.width="{F64(lift) * 100.0 / F64(lift_scale)}%"></div>
      <div class="mark" style.left="{F64(grams) * 100.0 / F64(lift_scale)}%"></div>
    </div>
    <small>
      if can_fly { "Enough lift to fly" } else { "Too little lift to spare, so it hops" }
    </small>
  </div>
}

view Charge(percent: Int, room: Int, is_sunny: Bool) {
  <div class="meter charge" class.is-low={percent < 20}>
    <p>
      <span>"Charge " <b>"{percent}%"</b></span>
      <span class="sunlight" class.is-sunny={is_sunny}>
        if is_sunny {
          <Icon name={icons.sun}/> "In sun"
        } else {
          <Icon name={icons.moon}/> "In shade"
        }
      </span>
    </p>
    <div class="bar">
      <div class="level" style.width="{percent}%"></div>
      <div class="lost" style.width="{100 - room}%"></div>
    </div>
  </div>
}
