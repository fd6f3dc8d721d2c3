import test_tabs { BrowserTab, css, open_blank_tab, wait }
import ./page_helpers { current_count, is_at }

with test_tabs

type Pointer = finger | mouse

// The crowd's moves are animated here.
fn open_square(address: Str) -> BrowserTab {
  tab = open_blank_tab()
  tab.add_touch_screen()
  tab.visit(address)
  tab.tap("Mute")
  tab
}

// Presses whatever is in the middle of a spot. Columns and rows count from 1.
fn press_spot(tab: BrowserTab, pointer: Pointer, column: Int, row: Int) {
  (x, y) = (F64(column - 1) * 100.0, F64(row - 1) * 100.0)
  match pointer {
    :finger => {
      tab.finger_down(css(".board"), x, y)
      tab.finger_up()
    }
    :mouse => {
      tab.point_at(css(".board"), x, y)
      tab.pointer_down()
      tab.pointer_up()
    }
  }
}

test "a press during a surge counts from where the surge leaves the player" {
  set_time_limit(120s)
  pointer = each(Pointer.all)
  (last_column, fourth_move, ends_in_column) =
    each((4, some("Stand still"), 4), (5, some("Step right"), 5), (2, none, 4))
  tab = open_square("/?city=auckland")
  for (column, row) in [(2, 2), (3, 2), (3, 3), (last_column, 3)] {
    press_spot(tab, pointer, column, row)
    wait(200ms)
  }

  wait(1s)
  var moves: List<Text> = ["Step right", "Step right", "Step down"]
  if fourth_move is some(move) { moves.push(move) }
  expect tab.texts(css(".past small")) == moves and current_count(tab) == 10 - moves.size
  expect is_at(tab, "You", ends_in_column, 3)
}
