import test_tabs { css, open_tab, wait }
import ./helpers { crowd_of, moves_of }
import ./page_helpers { is_at, moves_made, open_quiet_tab, play_moves, status, win_by_hints }
import ./words

test "a hint goes back no further than it has to" {
  puzzle = Puzzle.checked(crowd_of("P . . . F"), moves_of(">>>.......")) else panic("no puzzle")
  expect hint_after(puzzle, moves_of(".......")) == :make(:step(:right))
  expect hint_after(puzzle, moves_of(each("........", ".........."))) == :go_back(3)
}

test "following the hints wins the hardest city" with test_tabs {
  tab = open_tab("/?city=san_francisco")
  win_by_hints(tab)
  expect tab.is_visible("Happy New Year!") and tab.is_disabled("Hint")
}

test "a hint is marked on the board, and goes when the position changes" with test_tabs {
  tab = open_tab("/")
  play_moves(tab, ">>v")
  tab.press("h")
  expect status(tab) == "Stand still. That leads to Robin."
  expect tab.attribute(css(".target.hinted"), "data-move") == "stay"
  tab.press("z")
  expect tab.count(css(".hinted")) == 0
}

test "the pad and the board mark the step that a hint names, until the game moves on"
    with test_tabs {
  tab = open_quiet_tab("/")
  play_moves(tab, ">>v")
  tab.press("z")
  tab.press("h")
  expect status(tab) == "Step down. That leads to Robin."
  expect tab.attribute(css(".target.hinted"), "data-move") == "down"
  expect tab.attribute(css(".pad .hinted"), "aria-label") == "Step down"
  tab.press(each("y", "z", "r", "space"))
  wait(1s)
  expect tab.count(css(".hinted")) == 0
}

test "after a loss, the hint offers the way back" with test_tabs {
  tab = open_tab("/")
  play_moves(tab, ">>v......^")
  tab.click("Hint")
  expect status(tab) == "There’s no way to Robin from here. Rewind to 1"
  tab.click("Rewind to 1")
  expect tab.texts(css(".count")) == ["1"]
}

test "after Robin is swept out, the way back leads to a win" with test_tabs {
  tab = open_quiet_tab("/?city=paris")
  play_moves(tab, "...")
  tab.click("Hint")
  tab.click("Rewind to 10")
  win_by_hints(tab)
  expect tab.is_visible("Happy New Year!")
}

test "a winner who asks for a hint isn't sent back" with test_tabs {
  tab = open_quiet_tab("/")
  play_moves(tab, ">>v.......")
  tab.press("h")
  expect status(tab) == "You and Robin are side by side as the clock strikes."
}

test "a blocked step is explained while a hint is showing, and the hint stays" with test_tabs {
  tab = open_quiet_tab("/")
  tab.press("h")
  tab.press("left")
  expect status(tab)
    == "You can only step onto a free spot. You can’t push. Step right. That leads to Robin."
}

test "a hint outlasts a key that has nothing to undo or redo" with test_tabs {
  tab = open_quiet_tab("/")
  tab.press("h")
  tab.press(each("z", "y", "r"))
  expect status(tab) == "Step right. That leads to Robin."
}

test "if both friends go on one count, the ending names you, and a hint goes back to that count"
    with test_tabs {
  tab = open_quiet_tab("/?own=5x3-eeeee-Pee8de-e8re7dF")
  expect tab.texts(css(".place")) == ["15,959 ways to win."]
  play_moves(tab, ">>v")
  expect tab.count(css(".name")) == 0
  expect tab.texts(css(".result > *"))
    == ["Swept away!", "The crowd carried you out of the square.", "Try again"]
  tab.click("Hint")
  expect status(tab) == "There’s no way to Robin from here. Rewind to 8"
}

test "the hints stand still for as long as they can, and go along a row before a column"
    with test_tabs {
  tab = open_quiet_tab("/?own=5x3-Peeee-eeeee-eeeeF")
  win_by_hints(tab)
  expect moves_made(tab) == moves_of(".....>>>>v").map(words.move_name)
  expect tab.is_visible("Happy New Year!") and is_at(tab, "You", 5, 2)
}
