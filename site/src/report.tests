import test_tabs { BoundingBox, BrowserTab, becomes_true, css, wait }
import ./page_helpers {
  Pointer, current_count, open_quiet_tab, open_touch_tab, play_moves, press_at, press_moves,
  solved_cities, status, tab_to, tally,
}

with test_tabs

// A city, the moves that are made there, and the result's headline, story and button.
const endings: List<(Text, Text, List<Text>)> = [
  (
    "auckland",
    ">>v.......",
    ["Happy New Year!", "You and Robin are side by side as the clock strikes.", "On to Sydney"],
  ),
  (
    "auckland",
    ">>v......^",
    ["So close!", "The clock struck with you 1 step short of Robin’s side.", "Try again"],
  ),
  (
    "auckland",
    "..........",
    ["Midnight, alone", "The clock struck with you 7 steps short of Robin’s side.", "Try again"],
  ),
  ("new_york", "..", ["Swept away!", "The crowd carried you out of the square.", "Try again"]),
  ("paris", "...", ["Swept away!", "The crowd carried Robin out of the square.", "Try again"]),
]

test "each way that a game can end is told truly, on the card and to a screen reader" {
  (city, moves, card) = each(endings)
  tab = open_quiet_tab("/?city={city}")
  play_moves(tab, moves)
  expect tab.texts(css(".result > *")) == card
  expect status(tab) == card[1]
  expect tab.count(css(".pad, .target")) == 0
}

test "the friend who is said to be gone is the one who's missing from the board" {
  (city, moves, who_is_left) = each(("new_york", "..", "Robin"), ("paris", "...", "You"))
  tab = open_quiet_tab("/?city={city}")
  play_moves(tab, moves)
  expect tab.texts(css(".name")) == [who_is_left]
}

test "the ending isn't given away while the last surge is being shown" {
  tab = open_quiet_tab("/?city=paris")
  press_moves(tab, "...")
  expect status(tab) == "Hold your breath…" and tab.count(css(".result")) == 0
}

test "the Hint button doesn't give a win away during the last surge" {
  tab = open_quiet_tab("/")
  press_moves(tab, ">>v.......")
  expect status(tab) == "Hold your breath…" and tab.is_enabled("Hint")
}

test "until the last surge is over, the sky and the desk are the same for a win as for a loss" {
  (city, moves, _) = each(endings)
  tab = open_quiet_tab("/?city={city}")
  press_moves(tab, moves)
  expect tab.count(css(".result")) == 0
  while tab.count(css(".result")) == 0 {
    expect status(tab) == "Hold your breath…"
    expect tab.texts(css("button:disabled")) == ["Redo"]
    expect tab.count(css(".firework, .confetti, .over, .celebrating")) == 0
    wait(50ms)
  }
}

// Presses whatever is now in the middle of this part of the window.
fn press_place(tab: BrowserTab, pointer: Pointer, place: BoundingBox) {
  night = tab.bounding_box(css(".night"))
  x = place.x + place.width / 2.0 - night.x
  y = place.y + place.height / 2.0 - night.y
  press_at(tab, pointer, css(".night"), x, y)
}

fn tap_place_of_stand(tab: BrowserTab, times: Int, gap: Duration) {
  tab.tap("Stand still")
  stand = tab.bounding_box("Stand still")
  for _ in 1..times {
    wait(gap)
    press_place(tab, :finger, stand)
  }
}

const phones: List<(Int, Int)> = [(390, 664), (390, 800), (800, 390)]

test "one tap too many on Stand doesn't skip a win, and a tap that's meant goes on" {
  set_time_limit(120s)
  (width, height) = each(phones)
  tab = open_touch_tab("/?city=auckland", width, height)
  play_moves(tab, ">>v")
  tap_place_of_stand(tab, 8, each(600ms, 300ms, 900ms))
  expect tab.texts(css(".brief h2")) == ["Auckland"] and tab.is_visible("Happy New Year!")
  wait(2s)
  expect tab.is_visible("Happy New Year!") and tally(tab) == "1 of 12 cities solved"
  tab.tap("On to Sydney")
  expect tab.texts(css(".brief h2")) == ["Sydney"]
}

test "one tap too many on Stand doesn't skip a loss" {
  set_time_limit(120s)
  (width, height) = each(phones)
  tab = open_touch_tab("/?city=auckland", width, height)
  tap_place_of_stand(tab, 11, 600ms)
  wait(2s)
  expect tab.texts(css(".result > *")) == endings[2].2 and tab.count(css(".past")) == 10
}

test "Enter works as soon as an ending appears" {
  tab = open_quiet_tab("/?city=auckland")
  press_moves(tab, "..........")
  expect becomes_true(1s, () => tab.is_visible("Try again"))
  tab.press("enter")
  expect current_count(tab) == 10
}

test "Enter presses an ending's button even straight after it pressed Stand" {
  tab = open_quiet_tab("/?city=auckland")
  play_moves(tab, ">>v")
  tab_to(tab, "Stand still")
  for _ in 0..7 { tab.press("enter") }
  expect becomes_true(1s, () => tab.is_visible("Happy New Year!"))
  tab.press("enter")
  expect tab.texts(css(".brief h2")) == ["Sydney"] and solved_cities(tab) == ["Auckland"]
}

// A game for each button that an ending can have.
const finished_games: List<(Text, Text)> = [
  ("/?city=paris", "..."),
  ("/?city=auckland", ">>v......."),
  ("/?city=san_francisco", ">.>.v>v>>^"),
  ("/?party=lively&crowd=1", ">>^>.v>.>^"),
  ("/?own=5x3-eeeee-PeeeF-eeeee", ">>>......."),
]

test "for a second, no press where the pad was changes an ending or its focus, and then one can" {
  set_time_limit(120s)
  (width, height, pointer) = each(
    (1280, 800, Pointer.mouse),
    (390, 800, Pointer.finger),
    (320, 800, Pointer.mouse),
    (667, 331, Pointer.finger),
  )
  tab = open_touch_tab("/", width, height)
  for (address, moves) in finished_games {
    tab.visit(address)
    tab.hover("Step down")
    pad = tab.bounding_boxes(css(".pad button"))
    press_moves(tab, moves)
    expect becomes_true(1s, () => tab.count(css(".result")) == 1)
    ending = tab.screen()
    button = tab.bounding_box(css(".result button"))
    for delay in [0ms, 950ms] {
      wait(delay)
      for place in pad + [button] {
        press_place(tab, pointer, place)
        expect tab.screen() == ending and tab.is_focused(css(".result button"))
      }
    }

    wait(600ms)
    press_place(tab, pointer, button)
    expect tab.count(css(".result")) == 0
  }
}

test "the page doesn't scroll in an ending's first second, and bring a tool under a finger" {
  tab = open_touch_tab("/?city=san_francisco", 360, 640)
  square = tab.bounding_box(css(".board"))
  press_moves(tab, ">.>.v>v>>^")
  expect becomes_true(1s, () => tab.count(css(".result")) == 1)
  wait(950ms)
  expect tab.bounding_box(css(".board")) == square
}
