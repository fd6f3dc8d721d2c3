import test_tabs { BrowserTab, css, open_blank_tab, open_tab, role, wait }
import ./crowd { Crowd, Guest }
import ./game { Move }
import ./helpers { moves_of }
import ./tour { City }
import ./words

// Sound would move a test from the simulated browser to Chromium, which is slower.
pub fn open_quiet_tab(address: Str) -> BrowserTab {
  tab = open_tab(address)
  tab.click("Mute")
  tab
}

// A muted tab on a touch screen, which still has a mouse and keys. Unless it's animated, guests
// jump to their spots, so that they can be measured at once.
pub fn open_touch_tab(
  address: Str,
  width: Int = 1280,
  height: Int = 800,
  is_animated: Bool = false,
) -> BrowserTab {
  tab = open_blank_tab()
  tab.add_touch_screen()
  tab.set_reduced_motion(not is_animated)
  tab.resize(width, height)
  tab.visit(address)
  tab.tap("Mute")
  tab
}

pub fn press_move(tab: BrowserTab, move: Move) {
  tab.press(if move is :step(direction) { direction.name } else { "space" })
}

// Plays moves such as ">>.^" on the keyboard, without waiting for the crowd.
pub fn press_moves(tab: BrowserTab, moves: Str) {
  for move in moves_of(moves) { press_move(tab, move) }
}

pub fn play_moves(tab: BrowserTab, moves: Str) {
  press_moves(tab, moves)
  wait(1s)
}

pub type Pointer = finger | mouse

// Presses whatever is at a point of the target, which is given as for `point_at`.
pub fn press_at(tab: BrowserTab, pointer: Pointer, target: Str, x: F64, y: F64) {
  match pointer {
    :finger => {
      tab.finger_down(target, x, y)
      tab.finger_up()
    }
    :mouse => {
      tab.point_at(target, x, y)
      tab.pointer_down()
      tab.pointer_up()
    }
  }
}

// Clicks an ending's button, which takes no click in its first second.
pub fn go_on(tab: BrowserTab, label: Str) {
  wait(1s)
  tab.click(label)
}

// Presses Tab until the target has the focus. Unless a key is given, it goes backward for a button
// in the masthead.
pub fn tab_to(tab: BrowserTab, target: Str, with_key: Str? = none) {
  key = with_key else (if is_in_masthead(tab, target) { "shift+tab" } else { "tab" })
  for _ in 0..30 {
    tab.press(key)
    if tab.is_focused(target) { return }
  }

  panic("{key} doesn't reach {target}")
}

fn is_in_masthead(tab: BrowserTab, label: Str) -> Bool {
  tab.count(css("nav [aria-label='{label}']")) == 1
}

pub fn current_count(tab: BrowserTab) -> Int {
  [count] = tab.texts(css(".current b")) else panic("there isn't just one current count")
  count.to_int() else panic("{count} isn't a count")
}

// The names of the moves that the countdown lists. A phone's layouts leave them out.
pub fn moves_made(tab: BrowserTab) -> List<Text> { tab.texts(css(".past small")) }

pub fn status(tab: BrowserTab) -> Text { tab.texts(css(".news")).join("") }

pub fn has_notice(tab: BrowserTab) -> Bool {
  tab.texts(role(:alert)) == ["That address doesn’t lead to a crowd, so here’s the tour."]
}

// What the clock says of the cities that have been solved.
pub fn tally(tab: BrowserTab) -> Text { texts_on_clock(tab, "dialog hgroup p").join("") }

pub fn solved_cities(tab: BrowserTab) -> List<Text> { texts_on_clock(tab, ".solved span") }

fn texts_on_clock(tab: BrowserTab, selector: Str) -> List<Text> {
  tab.click("Cities")
  texts = tab.texts(css(selector))
  tab.click("Close")
  texts
}

// Columns and rows count from 1. board.tests checks that guests are drawn where they're described.
pub fn is_at(tab: BrowserTab, who: Str, column: Int, row: Int) -> Bool {
  tab.count(css(".stage [aria-label='{who}, column {column}, row {row}']")) == 1
}

// Whether a shape's middle is on this stone. It suits Auckland, which has seven stones to a row.
pub fn is_on_stone(tab: BrowserTab, selector: Str, column: Int, row: Int) -> Bool {
  shape = tab.bounding_box(css(selector))
  stone = tab.bounding_box(css(":nth-child({(row - 1) * 7 + column} of .stone)"))
  x = shape.x + shape.width / 2.0
  y = shape.y + shape.height / 2.0
  stone.x < x < stone.x + stone.width and stone.y < y < stone.y + stone.height
}

// Whether the board has this crowd's stones and guests, each with their number or name, and nobody
// else.
pub fn shows_crowd(tab: BrowserTab, crowd: Crowd) -> Bool {
  tab.count(css(".stage .stone")) == Int(crowd.plaza.width) * crowd.plaza.height
    and tab.count(css(".stage .person")) == crowd.guests.size
    and crowd.guests.all(guest => shows_guest(tab, guest))
}

fn shows_guest(tab: BrowserTab, guest: Guest) -> Bool {
  (who, written) = match guest.role {
    :player => ("You", "You")
    :friend => ("Robin", "Robin")
    :reveler(hat, facing) => ("Hat {hat} facing {facing.name}", "{hat}")
  }

  label = "{who}, column {guest.spot.x + 1}, row {guest.spot.y + 1}"
  tab.texts(css(".stage [aria-label='{label}'] text")) == [written]
}

pub fn win_city(tab: BrowserTab, city: City) {
  for move in tour.puzzle_in(city).solution { tab.click(words.move_name(move)) }
  wait(1s)
}

// Each hint begins with the name of the button to press.
pub fn win_by_hints(tab: BrowserTab) {
  for _ in 0..10 {
    tab.click("Hint")
    advice = status(tab)
    tab.click(advice.cut('.').0)
    wait(1s)
  }
}
