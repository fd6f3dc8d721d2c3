import test_tabs { css, open_tab, wait }
import ./page_helpers { is_at, play_moves, status }

with test_tabs

test "the crowd is drawn, with the twos ready for ten" {
  tab = open_tab("/")
  expect tab.count(css(".stone")) == 35
  expect tab.texts(css(".ready .hat-number")) == ["2", "2", "2", "2", "2", "2"]
  expect tab.texts(css(".name")) == ["You", "Robin"]
}

test "a step is followed by the surge, which can shove the player" {
  tab = open_tab("/")
  expect is_at(tab, "You", 1, 2) and is_at(tab, "Robin", 7, 4)
  expect status(tab) == "Your move. On 10, the twos surge."
  play_moves(tab, ">")
  expect is_at(tab, "You", 2, 2) and is_at(tab, "Hat 2 facing right", 2, 3)
  expect status(tab) == "Your move. On 9, nobody else moves."
  expect tab.count(css(".ready")) == 0
  play_moves(tab, ">v")
  expect is_at(tab, "You", 4, 3) and is_at(tab, "Hat 2 facing right", 3, 3)
}

test "the board and the pad make moves too" {
  tab = open_tab("/")
  expect tab.count(css(".target")) == 3
  tab.click(css(".target[data-move=up]"))
  wait(1s)
  tab.click("Step right")
  tab.click("Stand still")
  wait(1s)
  expect is_at(tab, "You", 2, 1) and status(tab) == "Your move. On 7, nobody else moves."
}

test "a blocked step is explained, and costs no time" {
  tab = open_tab("/")
  play_moves(tab, each("v", "<"))
  expect status(tab) == "You can only step onto a free spot. You can’t push."
  expect is_at(tab, "You", 1, 2) and tab.is_disabled("Undo")
  play_moves(tab, ".")
  expect status(tab) == "Your move. On 9, nobody else moves."
}

test "being side by side at midnight wins, and further keys change nothing" {
  tab = open_tab("/")
  play_moves(tab, ">>v......")
  expect not tab.is_visible("Happy New Year!")
  play_moves(tab, ".^.")
  expect tab.is_visible("Happy New Year!") and is_at(tab, "You", 7, 3)
}

test "standing still loses, and the page says by how much" {
  tab = open_tab("/")
  play_moves(tab, "..........")
  expect status(tab) == "The clock struck with you 7 steps short of Robin’s side."
  tab.press("enter")
  expect status(tab) == "Your move. On 10, the twos surge."
}

test "Undo, Redo and Restart move the whole crowd through time" {
  tab = open_tab("/")
  play_moves(tab, ">>v")
  tab.click("Undo")
  expect is_at(tab, "You", 3, 2) and is_at(tab, "Hat 2 facing right", 2, 3)
  tab.click("Redo")
  expect is_at(tab, "You", 4, 3) and tab.is_disabled("Redo")
  tab.click("Restart")
  tab.press("z")
  expect is_at(tab, "You", 1, 2) and is_at(tab, "Hat 2 facing right", 1, 3)
  tab.press("y")
  expect is_at(tab, "You", 2, 2)
  play_moves(tab, "^")
  expect tab.is_disabled("Redo")
  tab.press("r")
  expect is_at(tab, "You", 1, 2)
}

test "the player is seen to step before the crowd does, and sparks fly where pushes cancel" {
  tab = open_tab("/")
  tab.press("right")
  expect is_at(tab, "You", 2, 2) and is_at(tab, "Hat 2 facing right", 1, 3)
  wait(300ms)
  expect is_at(tab, "Hat 2 facing right", 2, 3) and tab.count(css(".spark")) == 0

  // Both deadlocked pairs stand in a column, and the columns go after the rows.
  wait(300ms)
  expect tab.count(css(".spark")) == 2
  wait(300ms)
  expect tab.count(css(".spark")) == 0
}

test "an Undo in the middle of a surge leaves no trace of it" {
  tab = open_tab("/")
  tab.press("right")
  tab.press("z")
  for _ in 0..6 {
    expect is_at(tab, "You", 1, 2) and is_at(tab, "Hat 2 facing right", 1, 3)
    wait(100ms)
  }
}

test "the player is warned before being swept out, and can undo it" {
  tab = open_tab("/?city=new_york")
  play_moves(tab, ".")
  expect tab.count(css(".for-player .exit")) == 1
  play_moves(tab, ".")
  expect status(tab) == "The crowd carried you out of the square."
  tab.click("Undo")
  expect is_at(tab, "You", 1, 4) and not tab.is_visible("Swept away!")
}

test "the dial holds a number while its revelers move, and only a win brings fireworks" {
  tab = open_tab("/")
  tab.press("right")
  expect tab.texts(css(".count")) == ["10"]
  wait(1s)
  expect tab.texts(css(".count")) == ["9"] and tab.count(css(".bulb.lit")) == 9
  play_moves(tab, ">v......^")
  expect tab.texts(css(".count")) == ["12:00"] and tab.is_visible("So close!")
  expect tab.count(css(".firework")) == 0
  tab.press("z")
  play_moves(tab, ".")
  expect tab.count(css(".firework")) > 0
}

test "muting outlasts a reload" {
  tab = open_tab("/")
  tab.click("Mute")
  tab.reload()
  tab.click("Unmute")
  expect tab.is_visible("Mute")
}

test "random clicks never break the page" {
  set_time_limit(120s)
  tab = open_tab(each("/", "/?party=lively&crowd=7", "/?editor"))
  tab.run_random_steps(60)
}
