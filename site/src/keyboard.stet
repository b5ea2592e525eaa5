// The keyboard's shortcuts.
import widgets/shortcuts { Command }
import ./strip
import ./winding
import ./workshop

pub type Action = add | next | previous | remove | tie | run | dip | undo | redo | cancel

pub live commands: List<Command<Action>> = [
  Command { id: :add, label: "Add a roller", keys: "a" },
  Command { id: :next, label: "Choose the next roller", keys: "n" },
  Command { id: :previous, label: "Choose the previous roller", keys: "p" },
  Command { id: :remove, label: "Take down the chosen roller", keys: "backspace" },
  Command { id: :tie, label: "Tie on, or untie", keys: "t" },
  Command { id: :run, label: "Run the mill, or stop it", keys: "r" },
  Command { id: :dip, label: "Dip a strip, in a day’s work", keys: "s" },
  Command { id: :undo, label: "Undo", keys: "mod+z" },
  Command { id: :redo, label: "Redo", keys: "mod+shift+z" },
  Command { id: :cancel, label: "Let go, or stop tracing", keys: "escape" },
]

var listener = shortcuts.Listener()

pub fn press_key(event: KeyEvent) {
  chosen = @listener.press(event, @commands) else return
  match chosen {
    :add => workshop.thread(it => it.add_roller())
    :next => workshop.thread(it => it.select_neighbor(1))
    :previous => workshop.thread(it => it.select_neighbor(-1))
    :remove => workshop.thread(it => it.remove_selected())
    :tie => workshop.thread(it => it.tie_or_untie())
    :run => winding.start_or_stop()
    :dip => strip.dip()
    :undo => workshop.thread(it => it.undo())
    :redo => workshop.thread(it => it.redo())
    :cancel => workshop.thread(it => it.cancel())
  }

  // The arrow keys move the chosen roller only while the picture has the focus.
  if chosen is :add | :next | :previous { Window.focus("mill") }
}
