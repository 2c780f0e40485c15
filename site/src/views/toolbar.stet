// The buttons in the top right corner, and the help that one of them opens.
import icons { Icon }
import widgets/shortcuts
import ../sound
import ../commands
import ../game
import ./panel { Panel }

pub view Toolbar() {
  <nav class="toolbar glass" aria-label="Game">
    <Tool label="Last checkpoint" keys="R" on.click={game.restore()}>
      <Icon name={icons.rotate_ccw}/>
    </Tool>
    <Tool label="Camps" keys="C" on.click={game.open_panel(:camps)}><Icon name={icons.flag}/></Tool>
    <Tool
      label={if sound.is_muted { "Turn the sound on" } else { "Turn the sound off" }}
      keys="M"
      on.click={sound.toggle()}
    >
      <Icon name={if sound.is_muted { icons.volume_x } else { icons.volume_2 }}/>
    </Tool>
    <Tool label="Pause and help" keys="P" on.click={game.open_panel(:help)}>
      <Icon name={icons.pause}/>
    </Tool>
  </nav>
}

view Tool(label: Str, keys: Str, children: view(), ...button) {
  <button class="icon ghost" aria-label={label} data-tip={label} data-tip-keys={keys} ...>
    children()
  </button>
}

pub view HelpDialog() {
  <Panel class="help" aria-label="Paused">
    <h2>"Paused"</h2>
    <ul>
      <li>
        <b>"Fly. "</b> "Hold ↑, W or Space to spin the rotors. Tilt with ← and →, or A and D."
      </li>
      <li>
        <b>"Hop. "</b>
        "When there's too little lift, holding ↑ winds a spring. Let go early for a small hop, or keep holding for the biggest."
      </li>
      <li><b>"Rest. "</b> "The craft charges on the ground, and only in sunlight."</li>
      <li>
        <b>"Lighten. "</b>
        "At any stop, choose a part or press 1 to 9 to leave it behind. The dashed line shows how high you can get."
      </li>
      <li>
        <b>"Camp. "</b>
        "A camp saves a checkpoint when you land on it, and again when you take off."
      </li>
    </ul>
    <shortcuts.Sheet commands={commands.general}/>
    <footer>
      <button class="primary" autofocus on.click={game.close_panel()}>"Carry on"</button>
    </footer>
  </Panel>
}
