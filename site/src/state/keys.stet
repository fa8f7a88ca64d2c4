import widgets/shortcuts { Command }
import ../rules/week { Level }
import ./painting
import ./store

type Action = undo | redo | brush(Level)

const commands: List<Command<Action>> = [
  Command { id: Action.undo, label: "Undo", keys: "mod+z" },
  Command { id: Action.redo, label: "Redo", keys: "mod+shift+z" },
  Command { id: Action.brush(:off), label: "Off brush", keys: "1" },
  Command { id: Action.brush(:small), label: "Small brush", keys: "2" },
  Command { id: Action.brush(:full), label: "Full brush", keys: "3" },
]

var listener = shortcuts.Listener()

pub fn press(event: KeyEvent) {
  chosen = @listener.press(event, commands) else return
  match chosen {
    // A stroke that's under way is the latest change, though it isn't in the history yet.
    :undo => if painting.stroke is none { store.step_back() } else { painting.cancel() }
    :redo => store.step_forward()
    :brush(level) => painting.pick_brush(level)
  }
}
