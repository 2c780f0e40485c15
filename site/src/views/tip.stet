// The advice on what to do next.
import ../game
import ../rules/advice { Advice }

pub view Tip() {
  <div class="tip-place" role="status">
    if game.tip is some(tip) {
      <div class="tip glass" class.is-urgent={tip is :wrecked(_) | :stranded | :too_heavy}>
        <p><Words tip={tip}/></p>
        if tip is :wrecked(_) | :stranded {
          <button class="primary" autofocus on.click={game.restore()}>
            "Back to {game.climb.latest.camp.label}"
          </button>
        }
      </div>
    }
  </div>
}

view Words(tip: Advice) {
  match tip {
    :wrecked(
      :hard_landing
    ) => "Wrecked. That landing was too hard, so run the rotors to slow a fall."
    :wrecked(
      :hit_cliff
    ) => "Wrecked. You hit the cliff too fast, so rise first and cross over after."
    :stranded => "Stranded. The charge has run out, and the sun doesn't reach here."
    :too_heavy => "Probably too heavy to reach {game.climb.goal().label}. Leave a part behind."
    :in_shade => "Nothing charges in the shade. The sun is where the ground's edge is bright."
    :charging => "Low on charge. Rest here in the sun for a moment."
    :how_to_fly => {
      "Hold " <kbd>"↑"</kbd> " to spin up, and tilt with " <kbd>"←"</kbd> " " <kbd>"→"</kbd>
      ". The next camp is uphill."
    }
    :how_to_hop => {
      "Hold " <kbd>"↑"</kbd> " to wind the spring, and keep holding to stretch the hop. Lean with "
      <kbd>"→"</kbd> "."
    }
  }
}
