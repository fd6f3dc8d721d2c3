import test_tabs { BoundingBox, BrowserTab, becomes_true, css, wait }
import ./page_helpers {
  Pointer, current_count, open_quiet_tab, open_touch_tab, play_moves, press_at, press_moves,
  solved_cities, tab_to, tally,
}

with test_tabs

// Presses whatever is now in the middle of this part of the window.
fn press_place(tab: BrowserTab, pointer: Pointer, place: BoundingBox) {
  night = tab.bounding_box(css(".night"))
  x = place.x + place.width / 2.0 - night.x
  y = place.y + place.height / 2.0 - night.y
  press_at(tab, pointer, css(".night"), x, y)
}

fn tap_place_of_stand(tab: BrowserTab, times: Int, gap: Duration) {
  tab.tap("Stand still")
  stand = tab.bounding_box("Stand still")
  for _ in 1..times {
    wait(gap)
    press_place(tab, :finger, stand)
  }
}

const phones: List<(Int, Int)> = [(390, 664), (390, 800), (800, 390)]

test "one tap too many on Stand doesn't skip a win, and a tap that's meant goes on" {
  set_time_limit(120s)
  (width, height) = each(phones)
  tab = open_touch_tab("/?city=auckland", width, height)
  play_moves(tab, ">>v")
  tap_place_of_stand(tab, 8, each(600ms, 300ms, 900ms))
  expect tab.texts(css(".brief h2")) == ["Auckland"] and tab.is_visible("Happy New Year!")
  wait(2s)
  expect tab.is_visible("Happy New Year!") and tally(tab) == "1 of 12 cities solved"
  tab.tap("On to Sydney")
  expect tab.texts(css(".brief h2")) == ["Sydney"]
}

test "one tap too many on Stand doesn't skip a loss" {
  set_time_limit(120s)
  (width, height) = each(phones)
  tab = open_touch_tab("/?city=auckland", width, height)
  tap_place_of_stand(tab, 11, 600ms)
  wait(2s)
  expect tab.texts(css(".result > *"))
    == ["Midnight, alone", "The clock struck with you 7 steps short of Robin’s side.", "Try again"]
  expect tab.count(css(".past")) == 10
}

test "Enter works as soon as an ending appears" {
  tab = open_quiet_tab("/?city=auckland")
  press_moves(tab, "..........")
  expect becomes_true(1s, () => tab.is_visible("Try again"))
  tab.press("enter")
  expect current_count(tab) == 10
}

test "Enter presses an ending's button even straight after it pressed Stand" {
  tab = open_quiet_tab("/?city=auckland")
  play_moves(tab, ">>v")
  tab_to(tab, "Stand still")
  for _ in 0..7 { tab.press("enter") }
  expect becomes_true(1s, () => tab.is_visible("Happy New Year!"))
  tab.press("enter")
  expect tab.texts(css(".brief h2")) == ["Sydney"] and solved_cities(tab) == ["Auckland"]
}

// A game for each button that an ending can have.
const finished_games: List<(Text, Text)> = [
  ("/?city=paris", "..."),
  ("/?city=auckland", ">>v......."),
  ("/?city=san_francisco", ">.>.v>v>>^"),
  ("/?party=lively&crowd=1", ">>^>.v>.>^"),
  ("/?own=5x3-eeeee-PeeeF-eeeee", ">>>......."),
]

test "for a second, no press where the pad was changes an ending or its focus, and then one can" {
  set_time_limit(120s)
  (width, height, pointer) = each(
    (1280, 800, Pointer.mouse),
    (390, 800, Pointer.finger),
    (320, 800, Pointer.mouse),
    (667, 331, Pointer.finger),
  )
  tab = open_touch_tab("/", width, height)
  for (address, moves) in finished_games {
    tab.visit(address)
    tab.hover("Step down")
    pad = tab.bounding_boxes(css(".pad button"))
    press_moves(tab, moves)
    expect becomes_true(1s, () => tab.count(css(".result")) == 1)
    ending = tab.screen()
    button = tab.bounding_box(css(".result button"))
    for delay in [0ms, 950ms] {
      wait(delay)
      for place in pad + [button] {
        press_place(tab, pointer, place)
        expect tab.screen() == ending and tab.is_focused(css(".result button"))
      }
    }

    wait(600ms)
    press_place(tab, pointer, button)
    expect tab.count(css(".result")) == 0
  }
}

test "the page doesn't scroll in an ending's first second, and bring a tool under a finger" {
  tab = open_touch_tab("/?city=san_francisco", 360, 640)
  square = tab.bounding_box(css(".board"))
  press_moves(tab, ">.>.v>v>>^")
  expect becomes_true(1s, () => tab.count(css(".result")) == 1)
  wait(950ms)
  expect tab.bounding_box(css(".board")) == square
}

test "the page scrolls to show an ending if the tools are out of sight" {
  tab = open_touch_tab("/?city=san_francisco", 360, 640)
  expect tab.bounding_box(css(".tools")).y > 640.0
  play_moves(tab, "..........")
  wait(1s)
  card = tab.bounding_box(css(".result"))
  expect card.y >= 0.0 and card.y + card.height <= 640.5
}

test "an ending that's undone and redone has its first second again" {
  tab = open_quiet_tab("/?city=paris")
  play_moves(tab, "...")
  wait(each(0ms, 2s))
  for key in ["z", "y"] { tab.press(key) }
  wait(950ms)
  expect tab.count(css(".result.new")) == 1
  wait(100ms)
  expect tab.count(css(".result.new")) == 0 and tab.is_visible("Try again")
}
