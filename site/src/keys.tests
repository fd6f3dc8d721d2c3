import test_tabs { css, wait }
import ./page_helpers { current_count, is_at, open_quiet_tab, play_moves, tab_to }

with test_tabs

test "Space presses the pad button that was tabbed to, and stands still again after an arrow key" {
  tab = open_quiet_tab("/")
  tab_to(tab, "Step right")
  play_moves(tab, ".")
  expect is_at(tab, "You", 2, 2) and current_count(tab) == 9
  play_moves(tab, ">.")
  expect is_at(tab, "You", 3, 2) and current_count(tab) == 7
}

test "Space presses Undo or How to play once it's been tabbed to, and costs no count" {
  tab = open_quiet_tab("/?city=london")
  play_moves(tab, ">>")
  tab_to(tab, "Undo")
  tab.press("space")
  expect current_count(tab) == 9 and tab.is_enabled("Redo")
  tab_to(tab, "How to play")
  tab.press("space")
  expect tab.count(css("dialog.help")) == 1 and current_count(tab) == 9
}

test "one Space too many doesn't skip an ending" {
  tab = open_quiet_tab("/")
  play_moves(tab, ">>v")
  tab_to(tab, "Stand still")
  play_moves(tab, ".......")
  expect tab.is_visible("Happy New Year!") and tab.is_focused("On to Sydney")
  tab.press("space")
  wait(1s)
  expect tab.is_visible("Happy New Year!") and tab.texts(css(".brief h2")) == ["Auckland"]
}
