// The keyboard.
import widgets/shortcuts { Command }
import ./game { Move }
import ./play

pub type Order = move(Move) | undo | redo | restart | hint

pub const commands: List<Command<Order>> = [
  Command { id: :move(:step(:left)), label: "Step left", keys: "left" },
  Command { id: :move(:step(:right)), label: "Step right", keys: "right" },
  Command { id: :move(:step(:up)), label: "Step up", keys: "up" },
  Command { id: :move(:step(:down)), label: "Step down", keys: "down" },
  Command { id: :move(:stay), label: "Stand still", keys: "space" },
  Command { id: :undo, label: "Undo", keys: "z" },
  Command { id: :redo, label: "Redo", keys: "y" },
  Command { id: :restart, label: "Restart", keys: "r" },
  Command { id: :hint, label: "Hint", keys: "h" },
]

var listener = shortcuts.Listener()

pub fn press(event: KeyEvent) {
  order = @listener.press(event, commands) else return
  match order {
    // A key that's held a moment too long would use up the whole countdown.
    :move(move) => if not event.repeat { play.make_move(move) }
    :undo => play.take_back()
    :redo => play.redo()
    :restart => play.start_over()
    :hint => play.ask_for_hint()
  }
}
