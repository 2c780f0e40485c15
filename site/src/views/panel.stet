// The frame of each dialog that pauses the game.
import widgets/dialog
import ../commands
import ../game

pub view Panel(children: view(), ...dialog) {
  <dialog.Dialog on.close={game.close_panel()} on.keydown={commands.press_in_panel(event)} ...>
    children()
  </dialog.Dialog>
}
