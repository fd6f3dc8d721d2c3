import test_tabs { BrowserTab, css, open_tab }
import ./page_helpers { current_count, open_quiet_tab, open_touch_tab, play_moves }

with test_tabs

// Auckland's paving has seven stones to a row.
fn is_on_stone(tab: BrowserTab, selector: Str, column: Int, row: Int) -> Bool {
  shape = tab.bounding_box(css(selector))
  stone = tab.bounding_box(css(":nth-child({(row - 1) * 7 + column} of .stone)"))
  x = shape.x + shape.width / 2.0
  y = shape.y + shape.height / 2.0
  stone.x < x < stone.x + stone.width and stone.y < y < stone.y + stone.height
}

test "guests and targets are drawn on the right stones" {
  tab = open_tab("/")
  tab.set_reduced_motion(true)
  play_moves(tab, ">>v")
  expect is_on_stone(tab, ".player .halo", 4, 3) and is_on_stone(tab, ".friend .halo", 7, 4)
  expect is_on_stone(tab, "[aria-label='Hat 2 facing left, column 5, row 5']", 5, 5)
  expect is_on_stone(tab, ".target[data-move=right]", 5, 3)
}

// Which way a reveler's arrow lies from the middle of their spot, as -1, 0 or 1 across and down.
fn arrow_side(tab: BrowserTab, label: Str) -> (F64, F64) {
  spot = tab.bounding_box(css("[aria-label='{label}'] .spotlight"))
  arrow = tab.bounding_box(css("[aria-label='{label}'] .arrow"))
  across = (2.0 * (arrow.x - spot.x) + arrow.width - spot.width) / spot.width
  down = (2.0 * (arrow.y - spot.y) + arrow.height - spot.height) / spot.height
  (across.round(), down.round())
}

test "each reveler's arrow is on the side that they face" {
  tab = open_tab("/")
  expect arrow_side(tab, "Hat 2 facing right, column 1, row 3") == (1.0, 0.0)
  expect arrow_side(tab, "Hat 2 facing left, column 7, row 5") == (-1.0, 0.0)
  expect arrow_side(tab, "Hat 2 facing down, column 4, row 1") == (0.0, 1.0)
  expect arrow_side(tab, "Hat 2 facing up, column 4, row 2") == (0.0, -1.0)
}

test "the forecast follows the pointer, and otherwise supposes that the player stands still" {
  tab = open_tab("/")
  route = css(".for-player polyline")
  play_moves(tab, ">>")
  expect tab.count(route) == 0
  tab.hover(each(css(".target[data-move=down]"), "Step down"))
  expect tab.attribute(route, "points") == "200,200 300,200"
  tab.hover("Undo")
  expect tab.count(route) == 0
  play_moves(tab, "v.")
  expect tab.attribute(route, "points") == "300,200 400,200"
  expect is_on_stone(tab, ".for-player circle", 5, 3)
}

test "the largest crowd fits a phone, and can be played by touch" {
  tab = open_touch_tab("/?city=san_francisco", 360, 740, is_animated: true)
  expect not tab.overflows_horizontally(css("html"))
  tab.tap(css(".target[data-move=right]"))
  expect current_count(tab) == 9
}

test "the forecast shows where the friend will be shoved" {
  tab = open_tab("/?city=new_york")
  play_moves(tab, ".")
  expect tab.attribute(css(".for-friend polyline"), "points") == "800,300 800,400"
}

test "the forecast puts a cross on the curb where a friend is about to be swept out" {
  tab = open_quiet_tab("/?city=paris")
  play_moves(tab, "..")
  expect tab.attribute(css(".for-friend polyline"), "points") == "700,200 750,200"
  expect tab.count(css(".for-friend .exit")) == 1 and tab.count(css(".forecast circle")) == 0

  tab.visit("/?city=mumbai")
  play_moves(tab, ">>")
  tab.hover("Step left")
  expect tab.attribute(css(".for-player polyline"), "points") == "100,400 100,450"
  expect tab.count(css(".for-player .exit")) == 1
}

test "after a move, the forecast forgets the one that was pointed at" {
  tab = open_quiet_tab("/")
  play_moves(tab, ">>")
  tab.hover("Step up")
  play_moves(tab, "v.")
  expect tab.attribute(css(".for-player polyline"), "points") == "300,200 400,200"
}

test "each target's arrow points away from the player" {
  tab = open_quiet_tab("/")
  play_moves(tab, ">..")

  // Unturned, an arrow points right.
  turns = ["right", "down", "left", "up"].map(
    move => tab.attribute(css(".target[data-move={move}] path"), "transform") else "none"
  )
  expect turns == ["rotate(0)", "rotate(90)", "rotate(180)", "rotate(270)"]
}
