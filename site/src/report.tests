import test_tabs { css, wait }
import ./page_helpers { open_quiet_tab, play_moves, press_moves, status }

with test_tabs

// A city, the moves that are made there, and the result's headline, story and button.
const endings: List<(Text, Text, List<Text>)> = [
  (
    "auckland",
    ">>v.......",
    ["Happy New Year!", "You and Robin are side by side as the clock strikes.", "On to Sydney"],
  ),
  (
    "auckland",
    ">>v......^",
    ["So close!", "The clock struck with you 1 step short of Robin’s side.", "Try again"],
  ),
  (
    "auckland",
    "..........",
    ["Midnight, alone", "The clock struck with you 7 steps short of Robin’s side.", "Try again"],
  ),
  ("new_york", "..", ["Swept away!", "The crowd carried you out of the square.", "Try again"]),
  ("paris", "...", ["Swept away!", "The crowd carried Robin out of the square.", "Try again"]),
]

test "each way that a game can end is told truly, on the card and to a screen reader" {
  (city, moves, card) = each(endings)
  tab = open_quiet_tab("/?city={city}")
  play_moves(tab, moves)
  expect tab.texts(css(".result > *")) == card
  expect status(tab) == card[1]
  expect tab.count(css(".pad, .target")) == 0
}

test "the friend who is said to be gone is the one who's missing from the board" {
  (city, moves, who_is_left) = each(("new_york", "..", "Robin"), ("paris", "...", "You"))
  tab = open_quiet_tab("/?city={city}")
  play_moves(tab, moves)
  expect tab.texts(css(".name")) == [who_is_left]
}

test "the ending isn't given away while the last surge is being shown" {
  tab = open_quiet_tab("/?city=paris")
  press_moves(tab, "...")
  expect status(tab) == "Hold your breath…" and tab.count(css(".result")) == 0
}

test "the Hint button doesn't give a win away during the last surge" {
  tab = open_quiet_tab("/")
  press_moves(tab, ">>v.......")
  expect status(tab) == "Hold your breath…" and tab.is_enabled("Hint")
}

test "until the last surge is over, the sky and the desk are the same for a win as for a loss" {
  (city, moves, _) = each(endings)
  tab = open_quiet_tab("/?city={city}")
  press_moves(tab, moves)
  expect tab.count(css(".result")) == 0
  while tab.count(css(".result")) == 0 {
    expect status(tab) == "Hold your breath…"
    expect tab.texts(css("button:disabled")) == ["Redo"]
    expect tab.count(css(".firework, .confetti, .over, .celebrating")) == 0
    wait(50ms)
  }
}
