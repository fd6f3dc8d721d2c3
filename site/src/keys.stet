// The keyboard.
import widgets/shortcuts { Command }
import ./editor_keys
import ./game { Move }
import ./play
import ./venue

pub type Order = move(Move) | undo | redo | restart | hint

pub const commands: List<Command<Order>> = [
  Command { id: :move(:step(:left)), label: "Step left", keys: "left" },
  Command { id: :move(:step(:right)), label: "Step right", keys: "right" },
  Command { id: :move(:step(:up)), label: "Step up", keys: "up" },
  Command { id: :move(:step(:down)), label: "Step down", keys: "down" },
  Command { id: :move(:stay), label: "Stand still", keys: "space" },
  Command { id: :undo, label: "Undo", keys: "z" },
  Command { id: :redo, label: "Redo", keys: "y" },
  Command { id: :restart, label: "Restart", keys: "r" },
  Command { id: :hint, label: "Hint", keys: "h" },
]

var listener = shortcuts.Listener()

// Whether the player has pressed Tab since the last arrow key, click, tap or ending.
var has_tabbed = false

// What the focused button does, if it's on the pad or is a tool. A tool that goes gray loses the
// focus but stays here, so one Space too many on Undo doesn't stand still and lose the redos.
var focused_order: Order? = none

// Whether the Space that's down has been used as a command, and so mustn't press a button too.
var is_space_spent = false

// Space gives this order, and the forecast shows it if it's a move.
pub live tabbed_order = if @has_tabbed { @focused_order } else { none }

// An ending gives the focus to its own button.
task follow_ending {
  restart on play.shown_ending

  if play.shown_ending is not none { stop_tabbing() }
}

pub fn stop_tabbing() { @has_tabbed = false }

// The innermost element that hears the focus arrive says what's there.
pub fn hear_focus(event: BasicEvent, order: Order?) {
  event.stop_propagation()
  @focused_order = order
}

// Ctrl and Tab go between the browser's tabs.
fn hear_tab(event: KeyEvent) {
  if event.key == "Tab" and not event.ctrl { @has_tabbed = true }
}

// A Tab from the browser's own bar goes down outside the page, which only hears it come up. So the
// views at the two ends of the tab order listen for that: the masthead, and the countdown with the
// crowd's actions. The whole page doesn't, since an ending's button may take the focus while Tab is
// down, and that isn't tabbing to it.
pub fn hear_tab_from_outside(event: KeyEvent) { hear_tab(event) }

pub fn hear_arrow(event: KeyEvent) {
  if event.key.starts_with("Arrow") { stop_tabbing() }
}

pub fn press(event: KeyEvent) {
  hear_tab(event)
  hear_arrow(event)
  if venue.is_editing { return editor_keys.press(event) }

  // The browser presses any other button that's been tabbed to, unless it has gone since.
  is_space = event.key == " "
  is_on_other_button = @has_tabbed and @focused_order is none and not event.target_is_self
  if is_space and is_on_other_button and not event.repeat { return }

  command = @listener.press(event, commands) else return

  // A key that's held a moment too long would use up the whole countdown.
  if event.repeat and command is :move(_) { return }
  if is_space { @is_space_spent = true }
  obey(if is_space { @tabbed_order else command } else { command })
}

// As Space comes up, the browser presses a focused button that's down, as one is just after a tap.
pub fn release(event: KeyEvent) {
  if event.key == " " and replace(edit @is_space_spent, false) { event.prevent_default() }
}

pub fn obey(order: Order) {
  match order {
    :move(move) => play.make_move(move)
    :undo => play.take_back()
    :redo => play.redo()
    :restart => play.start_over()
    :hint => play.ask_for_hint()
  }
}
