// The keyboard in the editor. Tab reaches one spot of the square, and the arrow keys choose which.
import widgets/shortcuts { Command }
import ./editing
import ./grid { Direction, Spot }

type Order = move(Direction) | undo | redo

const commands: List<Command<Order>> = [
  Command { id: :move(:left), label: "Go left", keys: "left" },
  Command { id: :move(:right), label: "Go right", keys: "right" },
  Command { id: :move(:up), label: "Go up", keys: "up" },
  Command { id: :move(:down), label: "Go down", keys: "down" },
  Command { id: :undo, label: "Undo", keys: "z" },
  Command { id: :redo, label: "Redo", keys: "y" },
]

var listener = shortcuts.Listener()

var last_focused = Spot { x: 0, y: 0 }

// The square may have shrunk since that spot had the focus.
pub live cursor = Spot {
  x: min(@last_focused.x, editing.draft.width() - 1),
  y: min(@last_focused.y, editing.draft.height() - 1),
}

pub fn id_of(spot: Spot) -> HtmlName { "spot-{spot.x + 1}-{spot.y + 1}" }

pub fn hear_focus(spot: Spot) { @last_focused = spot }

pub fn press(event: KeyEvent) {
  order = @listener.press(event, commands) else return
  match order {
    :move(direction) => move_cursor(direction)
    :undo => editing.take_back()
    :redo => editing.redo()
  }
}

// It takes the focus from wherever that is, so there's no need to tab back after picking a brush.
fn move_cursor(direction: Direction) {
  next = @cursor.next(direction)
  if editing.draft.plaza().has(next) { @last_focused = next }
  Window.focus(id_of(@cursor))
}
