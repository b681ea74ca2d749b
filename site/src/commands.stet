// The keyboard's shortcuts.
import widgets/shortcuts { Command, Listener }
import ./changes
import ./clock
import ./hand
import ./hurrying
import ./nib
import ./pick
import ./star

type Order = undo | redo | hurry | pause | cancel

var listener = Listener()

const commands: List<Command<Order>> = [
  Command { id: :undo, label: "Undo", keys: "mod+z" },
  Command { id: :redo, label: "Redo", keys: "mod+shift+z" },
  Command { id: :hurry, label: "Hurry", keys: "h" },
  Command { id: :pause, label: "Pause or play", keys: "p" },
  Command { id: :cancel, label: "Cancel", keys: "escape" },
]

pub fn hear(key: KeyEvent) {
  order = @listener.press(key, commands) else return
  match order {
    :undo => changes.undo()
    :redo => changes.redo()
    :hurry => if not key.repeat { hurrying.start() }
    :pause => if not key.repeat { clock.toggle_pause() }
    :cancel => {
      hand.let_go()
      nib.let_go()
      star.follow(none)
      pick.drop()
      hurrying.call_off()
    }
  }
}
