// The words over the picture: Mission Control's messages, and advice on what to do next.
import icons { Icon }
import ../game
import ../rules/advice { Advice }
import ../rules/camp { Camp }
import ../rules/kit { launch_grams }

// What Mission Control says on the way to each camp.
table briefing(goal: Camp) -> Str {
  :base      => "That's the way home, little one. The mountain is behind you."
  :foothills => "Good morning, little one. Land on the lit pads, and we'll save your place."
  :scarp     => "The rotors eat charge. Stop on a sunny ledge whenever you need to."
  :brink     => "That's the great scarp ahead. Charge up before you try it."
  :lava      => "This is as far as you were built to fly. From here on, every gram counts."
  :clouds    => "Gusts ahead. We won't take it personally, whatever you leave."
  :pits      => "You're level with the clouds. Lean before you hop, and keep the rotors on."
  :frost     => "The tallest cliffs are easiest from close up, even if that's in the shade."
  :karzok    => "No rotor could fly in this. You're a very expensive grasshopper now."
  :pangboche => "Twice the height of Everest. The whole room has stopped to watch."
  :summit    => "You kept the radio all this way? Then we'll see the top together."
}

fn standing(seconds_ahead: Int) -> Text {
  if seconds_ahead == 0 { return "Level with your fastest" }
  side = if seconds_ahead > 0 { "ahead of" } else { "behind" }
  "{seconds_ahead.abs()} s {side} your fastest"
}

pub view Radio() {
  <aside class="radio glass" aria-label="Radio">
    if game.signal is some(signal) {
      <p class="eyebrow"><Icon name={icons.radio_tower}/>"Mission Control"</p>
      <p class="briefing">{briefing(signal.goal)}</p>
      if signal.weight_limit < launch_grams {
        <p class="limit">
          "Weigh "
          <b>"{signal.weight_limit.with_commas()} g"</b>
          " or less for {signal.goal.label}."
        </p>
      }
      <div class="race">
        if game.race.seconds_ahead is some(lead) {
          <p class.is-ahead={lead > 0} class.is-behind={lead < 0}>{standing(lead)}</p>
        }
        if game.race.heaviest_grams is some(grams) {
          <p>"Your heaviest weighed " <b>"{grams.with_commas()} g"</b> " here"</p>
        }
      </div>
    } else {
      <p class="eyebrow is-silent"><Icon name={icons.radio_tower}/>"No signal"</p>
    }
  </aside>
}

pub view Tip() {
  <div class="tip-place" role="status">
    if game.tip is some(tip) {
      <div class="tip glass" class.is-urgent={tip is :wrecked(_) | :stranded | :too_heavy}>
        <p><Words tip={tip}/></p>
        if tip is :wrecked(_) | :stranded {
          <button class="primary" autofocus on.click={game.restore()}>
            "Back to {game.climb.latest.camp.label}"
          </button>
        }
      </div>
    }
  </div>
}

view Words(tip: Advice) {
  match tip {
    :wrecked(
      :hard_landing
    ) => "Wrecked. That landing was too hard, so run the rotors to slow a fall."
    :wrecked(
      :hit_cliff
    ) => "Wrecked. You hit the cliff too fast, so rise first and cross over after."
    :stranded => "Stranded. The charge has run out, and the sun doesn't reach here."
    :too_heavy => "Probably too heavy to reach {game.climb.goal().label}. Leave a part behind."
    :in_shade => "Nothing charges in the shade. The sun is where the ground's edge is bright."
    :charging => "Low on charge. Rest here in the sun for a moment."
    :how_to_fly => {
      "Hold " <kbd>"↑"</kbd> " to spin up, and tilt with " <kbd>"←"</kbd> " " <kbd>"→"</kbd>
      ". The next camp is uphill."
    }
    :how_to_hop => {
      "Hold " <kbd>"↑"</kbd> " to wind the spring, and keep holding to stretch the hop. Lean with "
      <kbd>"→"</kbd> "."
    }
  }
}
