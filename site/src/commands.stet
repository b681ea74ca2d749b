// The keyboard's shortcuts.
import widgets/shortcuts { Command, Listener }
import ./hand
import ./nib
import ./show

type Order = undo | redo | hurry | pause | cancel

var listener = Listener()

const commands: List<Command<Order>> = [
  Command { id: :undo, label: "Undo", keys: "mod+z" },
  Command { id: :redo, label: "Redo", keys: "mod+shift+z" },
  Command { id: :hurry, label: "Hurry", keys: "h" },
  Command { id: :pause, label: "Pause or play", keys: "p" },
  Command { id: :cancel, label: "Cancel", keys: "escape" },
]

pub fn hear(key: KeyEvent) {
  order = @listener.press(key, commands) else return
  match order {
    :undo => show.undo()
    :redo => show.redo()
    :hurry => if not key.repeat { show.start_hurry() }
    :pause => if not key.repeat { show.toggle_pause() }
    :cancel => {
      hand.let_go()
      nib.let_go()
      show.follow(none)
      show.pick(none)
      show.call_off_hurry()
    }
  }
}
