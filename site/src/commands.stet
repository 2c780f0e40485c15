// The things that a single key press does, as opposed to the controls that are held.
import widgets/shortcuts { Command }
import ./sound
import ./game
import ./rules/part { Part, removable_parts }

pub type Action = restore | camps | mute | help | leave(Part)

pub const general: List<Command<Action>> = [
  Command { id: :restore, label: "Back to the last checkpoint", keys: "r" },
  Command { id: :camps, label: "Choose an earlier camp", keys: "c" },
  Command { id: :mute, label: "Turn the sound off or on", keys: "m" },
  Command { id: :help, label: "Pause, and show this help", keys: "p" },
]

var listener = shortcuts.Listener()

fn all() -> List<Command<Action>> {
  var commands = general
  for index, part in removable_parts {
    commands.push(Command { id: :leave(part), label: part.label, keys: "{index + 1}" })
  }

  commands
}

pub fn press(key: KeyEvent) {
  if key.repeat { return }
  match (@listener.press(key, all()) else return) {
    :restore => game.restore()
    :camps => game.open_panel(:camps)
    :mute => sound.toggle()
    :help => game.open_panel(:help)
    :leave(part) => game.consider(part)
  }
}

// A dialog keeps its keys from the rest of the page, so it passes them here.
pub fn press_in_panel(key: KeyEvent) {
  if key.repeat {
    // Space may still be down from flying, and would press the dialog's button as it came up.
    if key.code == "Space" { key.prevent_default() }
  } else if game.panel == :help and @listener.press(key, general) == :help {
    game.close_panel()
  }
}
