// The keyboard's shortcuts, and the dialog that explains the world.
import widgets/dialog
import widgets/shortcuts { Command }
import ./chimes
import ./hand
import ./studio { Speed }
import ./surveyor
import ./tools { Tool }

type Action =
  | pick_up(Tool)
  | run_at(Speed)
  | pause
  | undo
  | redo
  | surprise
  | survey
  | sound
  | explain

const commands: List<Command<Action>> = [
  Command { id: :pick_up(:draw), label: "Draw", keys: "d" },
  Command { id: :pick_up(:pinch), label: "Pinch", keys: "p" },
  Command { id: :pick_up(:widen), label: "Widen", keys: "w" },
  Command { id: :pick_up(:erase), label: "Erase", keys: "e" },
  Command { id: :undo, label: "Undo", keys: "mod+z" },
  Command { id: :redo, label: "Redo", keys: "mod+shift+z" },
  Command { id: :pause, label: "Pause", keys: "0" },
  Command { id: :run_at(:normal), label: "Run", keys: "1" },
  Command { id: :run_at(:fast), label: "Run fast", keys: "2" },
  Command { id: :run_at(:rush), label: "Rush", keys: "3" },
  Command { id: :surprise, label: "Surprise", keys: "s" },
  Command { id: :survey, label: "Survey", keys: "v" },
  Command { id: :sound, label: "Sound", keys: "m" },
  Command { id: :explain, label: "Help", keys: "?" },
]

var listener = shortcuts.Listener()
var is_open = false

pub fn open() { @is_open = true }

// A key that's held acts once, or Surprise would soon push a drawing out of Undo's reach.
pub fn hear(key: KeyEvent) {
  action = @listener.press(key, commands) else return
  if key.repeat and action is not :undo | :redo { return }

  match action {
    :pick_up(tool) => hand.pick_up(tool)
    :run_at(speed) => studio.set_speed(speed)
    :pause => studio.toggle_pause()
    :undo => hand.undo()
    :redo => hand.redo()
    :surprise => hand.invent()
    :survey => surveyor.toggle()
    :sound => chimes.toggle()
    :explain => open()
  }
}

pub view Explanation() {
  if @is_open {
    <dialog.Dialog aria-label="How it works" on.close={@is_open = false}>
      // If Close had the focus, a small screen would open on the end of the text.
      <h2 tabindex="-1" autofocus>"How it works"</h2>
      <p>
        "Oil is pumped in on the left, and glows where it runs hardest. At a fork, a drop takes the "
        "branch with the strongest flow, as the needle shows. But it then blocks that branch a "
        "little, so the next drop may go the other way."
      </p>
      <p>
        "Each outlet prints its arrivals on the tile, a row at a time. A long tail is a long wait. "
        "When a row holds a whole repeat, the beads line up in columns. Drag the tile to look back."
      </p>
      <p>"Try nudging the spacing at 20×. One notch can turn a repeat into disorder."</p>
      <p>
        "Survey tries a fresh chip at every spacing, and charts how many drops each repeat takes. "
        "Choose an entry, or reach it by the arrows and press Enter, to put its chip on the plate. "
        "Turning the dial to that spacing may give another rhythm."
      </p>
      <shortcuts.Sheet commands={commands}/>
      <footer><button class="primary" on.click={@is_open = false}>"Close"</button></footer>
    </dialog.Dialog>
  }
}
