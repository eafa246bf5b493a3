// The page's keyboard shortcuts.
import widgets/shortcuts { Command }
import ./bench
import ./display
import ./edits

pub type Shortcut = undo | redo | cancel | add_neuron | isolate

pub const all: List<Command<Shortcut>> = [
  Command { id: :add_neuron, label: "Add a neuron", keys: "n" },
  Command { id: :isolate, label: "Hide or show the rest", keys: "h" },
  Command { id: :cancel, label: "Abandon a drag", keys: "escape" },
  Command { id: :undo, label: "Undo", keys: "mod+z" },
  Command { id: :redo, label: "Redo", keys: "mod+shift+z" },
]

var listener = shortcuts.Listener()

pub fn hear(event: KeyEvent) {
  match @listener.press(event, all) else return {
    :undo => bench.step_back()
    :redo => bench.step_forward()
    :cancel => bench.cancel_drag()
    :add_neuron => if not event.repeat { edits.wrap_likely_family() }
    :isolate => display.toggle_isolation()
  }
}
