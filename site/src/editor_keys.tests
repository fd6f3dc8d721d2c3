import test_tabs { css, open_tab }
import ./editor_helpers { always_swept_out, dab, open_editor, spot, verdict }
import ./page_helpers { current_count, is_at, open_quiet_tab, play_moves, press_moves, tab_to }

with test_tabs

test "a crowd can be made and copied by keyboard alone" {
  key = each("space", "enter")
  tab = open_tab("/")
  tab_to(tab, "Cities", with_key: "tab")
  tab.press(key)
  tab_to(tab, "Make a crowd")
  tab.press(key)
  expect verdict(tab) == "23,622 ways to win."
  tab_to(tab, "Copy link")
  tab.press(key)
  expect (tab.copied() else "").ends_with("?own=7x5-eeeeeee-eeeeeee-PeeeeeF-eeeeeee-eeeeeee")

  tab_to(tab, "Hat 10")
  tab.press(key)
  tab_to(tab, "Facing right")
  tab.press(key)
  press_moves(tab, ">>>>>vv")
  tab.press(key)
  expect is_at(tab, "Hat 10 facing right", 6, 3) and verdict(tab) == always_swept_out

  tab_to(tab, "Facing left")
  tab.press(key)
  tab_to(tab, spot(6, 3), with_key: "shift+tab")
  tab.press(key)
  expect verdict(tab) == "7,560 ways to win."
  tab.press(key)
  tab.press("z")
  expect is_at(tab, "Hat 10 facing right", 6, 3)
  tab.press("z")
  expect verdict(tab) == "23,622 ways to win." and tab.is_disabled("Undo")
  tab.press("y")
  expect verdict(tab) == always_swept_out
}

test "the arrow keys go on from a click, stop at the edges, and stay in a square that shrinks" {
  tab = open_editor()
  dab(tab, ["Eraser"], 6, 4)
  press_moves(tab, ">>>vvv")
  expect tab.is_focused(spot(7, 5)) and tab.count(css(".spot[tabindex='0']")) == 1
  tab.click("Remove a row")
  tab.click("Remove a column")
  press_moves(tab, "<")
  expect tab.is_focused(spot(5, 4))
  press_moves(tab, "^^^^<<<<<")
  expect tab.is_focused(spot(1, 1))
}

test "Z and Y in a game or a dialog leave the draft alone, and Space stands still after Play" {
  tab = open_editor()
  dab(tab, ["Hat 7"], 2, 1)
  tab.click("Cities")
  tab.press("z")
  tab.press("escape")
  tab_to(tab, "Play")
  tab.press("space")
  play_moves(tab, ".")
  expect current_count(tab) == 9
  for key in ["z", "z"] { tab.press(key) }
  tab.back()
  expect is_at(tab, "Hat 7 facing right", 2, 1) and tab.is_disabled("Redo")
}

test "one Space too many on Edit this crowd paints nothing" {
  tab = open_quiet_tab("/")
  tab_to(tab, "Edit this crowd")
  press_moves(tab, "..")
  expect verdict(tab) == "969 ways to win." and tab.is_focused(css(".editor h2"))
  tab.press("z")
  expect tab.is_disabled("Undo")
}
