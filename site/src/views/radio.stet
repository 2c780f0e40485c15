// Mission Control's messages: the briefing, the weight limit and the race against the records.
import icons { Icon }
import ../game
import ../rules/camp { Camp }
import ../rules/kit { launch_grams }

// What Mission Control says on the way to each camp.
table briefing(goal: Camp) -> Str {
  :base      => "That's the way home, little one. The mountain is behind you."
  :foothills => "Good morning, little one. Land on the lit pads, and we'll save your place."
  :scarp     => "The rotors eat charge. Stop on a sunny ledge whenever you need to."
  :brink     => "That's the great scarp ahead. Charge up before you try it."
  :lava      => "This is as far as you were built to fly. From here on, every gram counts."
  :clouds    => "Gusts ahead. We won't take it personally, whatever you leave."
  :pits      => "You're level with the clouds. Lean before you hop, and keep the rotors on."
  :frost     => "The tallest cliffs are easiest from close up, even if that's in the shade."
  :karzok    => "No rotor could fly in this. You're a very expensive grasshopper now."
  :pangboche => "Twice the height of Everest. The whole room has stopped to watch."
  :summit    => "You kept the radio all this way? Then we'll see the top together."
}

fn standing(seconds_ahead: Int) -> Text {
  if seconds_ahead == 0 { return "Level with your fastest" }
  side = if seconds_ahead > 0 { "ahead of" } else { "behind" }
  "{seconds_ahead.abs()} s {side} your fastest"
}

pub view Radio() {
  <aside class="radio glass" aria-label="Radio">
    if game.signal is some(signal) {
      <p class="eyebrow"><Icon name={icons.radio_tower}/>"Mission Control"</p>
      <p class="briefing">{briefing(signal.goal)}</p>
      if signal.weight_limit < launch_grams {
        <p class="limit">
          "Weigh "
          <b>"{signal.weight_limit.with_commas()} g"</b>
          " or less for {signal.goal.label}."
        </p>
      }
      <div class="race">
        if game.race.seconds_ahead is some(lead) {
          <p class.is-ahead={lead > 0} class.is-behind={lead < 0}>{standing(lead)}</p>
        }
        if game.race.heaviest_grams is some(grams) {
          <p>"Your heaviest weighed " <b>"{grams.with_commas()} g"</b> " here"</p>
        }
      </div>
    } else {
      <p class="eyebrow is-silent"><Icon name={icons.radio_tower}/>"No signal"</p>
    }
  </aside>
}
