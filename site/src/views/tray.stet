// The row of parts along the bottom, and the dialog that leaves one behind.
import browser
import ../draw/helicopter
import ../game
import ../rules/air { ceiling, feet_per_mile }
import ../rules/kit { Kit, without }
import ../rules/part { Part, removable_parts }
import ./panel { Panel }
import ./still { keep_painted }

table loss(part: Part) -> Str {
  :battery                        => "You'll only be able to charge to 60%."
  :solar_wing                     => "Charging will take three times as long."
  :cage                           => "Hitting a cliff at half the speed will wreck the craft."
  :stabilizer                     => "The craft will stop leveling itself, and gusts will rock it."
  :rear_leg or :front_leg         => "Landings will have to be gentler. On one leg, the craft also sits crooked."
  :gauge                          => "You'll lose the height readout and the distance to the next camp, and the rotors will no longer brake a fall by themselves."
  :camera                         => "You'll lose the dotted line that shows where you'll come down."
  :radio                          => "You'll lose Mission Control's weight limits, their arrow to the next camp, and their company."
  :airframe or :rotors or :spring => "The craft can't go on without it."
}

// A small tray has no room for names, and the legs' pictures are alike.
table side(part: Part) -> Str? {
  :rear_leg  => "Rear"
  :front_leg => "Front"
  else       => none
}

pub view Tray() {
  live kit = game.climb.craft.kit

  <section class="tray" class.is-locked={not game.climb.is_at_stop()} aria-label="Parts">
    <h2 class="eyebrow">
      if game.climb.is_at_stop() { "Choose a part to leave behind" } else { "Land to leave a part" }
    </h2>
    <div class="parts">
      for index, part in removable_parts key index {
        <button
          class="plain part glass"
          class.is-gone={not @kit.has(part)}
          disabled={not game.climb.is_at_stop() or not @kit.has(part)}
          aria-label={part.label}
          on.click={game.consider(part)}
        >
          <kbd>"{index + 1}"</kbd>
          <Emblem part={part}/>
          <span>{part.label}</span>
          if side(part) is some(word) { <b class="side">{word}</b> }
          <small>
            if @kit.has(part) { "{part.grams} g" } else { "Gone" }
          </small>
        </button>
      }
    </div>
  </section>
}

view Emblem(part: Part) {
  <canvas
    class="emblem"
    width="160"
    height="160"
    aria-hidden="true"
    on.mount={
      await keep_painted(element, pen => helicopter.draw_emblem(pen, part, 80.0, 80.0, 66.0))
    }
  ></canvas>
}

pub view DiscardDialog(part: Part) {
  live now = game.climb.craft.kit
  live lighter = without(@now, part, 0.0)

  <Panel class="discard" aria-label="Leave the {part.label.lower_ascii()}?">
    <Emblem part={part}/>
    <h2>"Leave the {part.label.lower_ascii()}?"</h2>
    <p>{loss(part)}</p>
    <dl>
      <Change
        label="Mass"
        from="{@now.grams.with_commas()} g"
        to="{@lighter.grams.with_commas()} g"
      />
      <Change label="Rotors hold it up to" from={ceiling_text(@now)} to={ceiling_text(@lighter)}/>
    </dl>
    <footer>
      <button on.click={game.close_panel()}>"Keep it"</button>
      <button class="primary" autofocus on.click={game.discard(part)}>"Leave it behind"</button>
    </footer>
  </Panel>
}

view Change(label: Str, from: Str, to: Str) {
  <div><dt>{label}</dt><dd>"{from} → " <strong>{to}</strong></dd></div>
}

fn ceiling_text(kit: Kit) -> Text {
  "{(F64(ceiling(kit.grams)) / F64(feet_per_mile)).to_fixed(1)} mi"
}
