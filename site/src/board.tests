import test_tabs { BrowserTab, css, open_tab }
import ./page_helpers { is_on_stone, play_moves }

with test_tabs

test "guests and targets are drawn on the right stones" {
  tab = open_tab("/")
  tab.set_reduced_motion(true)
  play_moves(tab, ">>v")
  expect is_on_stone(tab, ".player .halo", 4, 3) and is_on_stone(tab, ".friend .halo", 7, 4)
  expect is_on_stone(tab, "[aria-label='Hat 2 facing left, column 5, row 5']", 5, 5)
  expect is_on_stone(tab, ".target[data-move=right]", 5, 3)
}

// Which way a reveler's arrow lies from the middle of their spot, as -1, 0 or 1 across and down.
fn arrow_side(tab: BrowserTab, label: Str) -> (F64, F64) {
  spot = tab.bounding_box(css("[aria-label='{label}'] .spotlight"))
  arrow = tab.bounding_box(css("[aria-label='{label}'] .arrow"))
  across = (2.0 * (arrow.x - spot.x) + arrow.width - spot.width) / spot.width
  down = (2.0 * (arrow.y - spot.y) + arrow.height - spot.height) / spot.height
  (across.round(), down.round())
}

test "each reveler's arrow is on the side that they face" {
  tab = open_tab("/")
  expect arrow_side(tab, "Hat 2 facing right, column 1, row 3") == (1.0, 0.0)
  expect arrow_side(tab, "Hat 2 facing left, column 7, row 5") == (-1.0, 0.0)
  expect arrow_side(tab, "Hat 2 facing down, column 4, row 1") == (0.0, 1.0)
  expect arrow_side(tab, "Hat 2 facing up, column 4, row 2") == (0.0, -1.0)
}
