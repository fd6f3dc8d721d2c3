import test_tabs { BrowserTab, css, wait }
import ./game { all_moves }
import ./helpers { draft_of, played }
import ./link
import ./page_helpers {
  Pointer, current_count, is_at, moves_made, open_quiet_tab, open_touch_tab, play_moves, press_at,
  press_moves,
}
import ./plain
import ./words

with test_tabs

test "each target's arrow points away from the player" {
  tab = open_quiet_tab("/")
  play_moves(tab, ">..")

  // Unturned, an arrow points right.
  turns = ["right", "down", "left", "up"].map(
    move => tab.attribute(css(".target[data-move={move}] path"), "transform") else "none"
  )
  expect turns == ["rotate(0)", "rotate(90)", "rotate(180)", "rotate(270)"]
}

// Presses whatever is in the middle of a spot. Columns and rows count from 1.
fn press_spot(tab: BrowserTab, pointer: Pointer, column: Int, row: Int) {
  press_at(tab, pointer, css(".board"), F64(column - 1) * 100.0, F64(row - 1) * 100.0)
}

test "a press during a surge counts from where the surge leaves the player" {
  set_time_limit(120s)
  pointer = each(Pointer.all)
  (last_column, fourth_move, ends_in_column) =
    each((4, some("Stand still"), 4), (5, some("Step right"), 5), (2, none, 4))
  tab = open_touch_tab("/?city=auckland", is_animated: true)
  for (column, row) in [(2, 2), (3, 2), (3, 3), (last_column, 3)] {
    press_spot(tab, pointer, column, row)
    wait(200ms)
  }

  wait(1s)
  var moves: List<Text> = ["Step right", "Step right", "Step down"]
  if fourth_move is some(move) { moves.push(move) }
  expect moves_made(tab) == moves and current_count(tab) == 10 - moves.size
  expect is_at(tab, "You", ends_in_column, 3)
}

// A crowd, and moves that start a surge in it. In turn, they have sparks on the free spots beside
// the player, a shove along a row and then down a column, a reveler who leaves a spot and one who
// takes one, and the game's last surge.
const surges: List<(Text, Text)> = [
  ("1> . 1< . . / . P . . F / 1> . 1< . .", "."),
  (". . 10v . . / 10> P . . F / . . . . .", "."),
  (". 2> . . . / . P . . F / 2> . . . .", "."),
  (". . . . . / P . . . F / . . . . .", ".........>"),
]

test "at any moment of a surge or after it, a spot makes just the move that leads there" {
  set_time_limit(120s)
  (crowd, moves) = each(surges)
  pointer = each(Pointer.all)
  tab = open_touch_tab("/?own={link.spell(draft_of(crowd))}", is_animated: true)
  game = played(crowd, moves)
  cells = plain.cells_of(game.crowd)
  press_moves(tab, moves[..moves.size - 1])

  // A turn has up to three scenes, of 260 ms each.
  for delay in [0ms, 300ms, 600ms, 900ms] {
    for row in 1..=3 {
      for column in 1..=4 {
        leading_there = all_moves.filter(move => {
          after = plain.after_move(cells, move) else return false
          game.count() > 0 and plain.find(after, :player) == (column - 1, row - 1)
        })

        press_moves(tab, moves[moves.size - 1..])
        wait(delay)
        press_spot(tab, pointer, column, row)
        expect moves_made(tab) == (game.moves + leading_there).map(words.move_name)
        for _ in 0..=leading_there.size { tab.press("z") }
      }
    }
  }
}

test "two quick presses on one spot step there and then stand still" {
  tab = open_touch_tab("/?city=auckland", is_animated: true)
  tab.point_at(css(".board"), 100.0, 100.0)
  tab.double_click(css(".board"))
  expect moves_made(tab) == ["Step right", "Stand still"]
}
