import test_tabs { BrowserTab, css, open_tab }
import ./draft { Draft }
import ./editor_helpers { always_swept_out, dab, open_editor, reason_shown, spot, verdict }
import ./helpers { crowd_of }
import ./page_helpers { current_count, is_at, open_quiet_tab, play_moves, shows_crowd }
import ./tour

with test_tabs

test "an edit that's refused or changes nothing is no step for Undo, and costs no Redo" {
  tab = open_editor()
  expect tab.is_disabled("Undo") and tab.is_disabled("Redo")
  dab(tab, ["Hat 10", "Facing right"], 6, 3)
  dab(tab, ["Facing left"], 6, 3)
  dab(tab, [], 6, 3)
  tab.click("Undo")
  expect is_at(tab, "Hat 10 facing right", 6, 3) and verdict(tab) == always_swept_out
  tab.click("Undo")
  expect verdict(tab) == "23,622 ways to win." and tab.is_disabled("Undo")

  dab(tab, ["Eraser"], 2, 2)
  dab(tab, [], 1, 3)
  dab(tab, ["You"], 1, 3)
  expect reason_shown(tab) == "" and tab.is_disabled("Undo")
  tab.click("Redo")
  tab.click("Redo")
  expect verdict(tab) == "7,560 ways to win." and tab.is_disabled("Redo")
}

test "the square grows to 9 by 7 and no further" {
  tab = open_editor()
  for button in ["Add a column", "Add a column", "Add a row", "Add a row"] { tab.click(button) }
  expect is_at(tab, "Robin", 9, 3) and verdict(tab) == "1,070 ways to win."
  expect tab.texts(css(".size span")) == ["9 columns", "7 rows"]
  tab.click("Add a column")
  expect reason_shown(tab) == "The square can have 9 columns at most."
  tab.click("Add a row")
  expect reason_shown(tab) == "The square can have 7 rows at most."
    and tab.count(css(".stone")) == 63

  dab(tab, ["You"], 1, 1)
  dab(tab, ["Robin"], 9, 7)
  expect verdict(tab) == "No way to Robin. At best you end 3 steps short."
  dab(tab, [], 9, 5)
  expect verdict(tab) == "No way to Robin. At best you end 1 step short."
  dab(tab, [], 9, 4)
  expect verdict(tab) == "165 ways to win."
}

test "Edit this crowd takes its start as one edit, and each refusal has its reason" {
  tab = open_quiet_tab("/")
  play_moves(tab, ">")
  tab.click("Edit this crowd")
  auckland = tour.puzzle_in(:auckland).crowd
  expect shows_crowd(tab, auckland) and verdict(tab) == "969 ways to win."
  for (brush, column, row, reason) in [
    ("You", 2, 2, "You start in the first column."),
    ("You", 1, 3, "That spot is taken. Pick a free one."),
    ("Robin", 6, 4, "Robin starts in the last column."),
    ("Reveler", 7, 4, "You and Robin can’t be covered."),
    ("Eraser", 1, 2, "You and Robin can’t be erased."),
  ] {
    dab(tab, [brush], column, row)
    expect reason_shown(tab) == reason and shows_crowd(tab, auckland)
  }

  tab.click("Remove a row")
  expect verdict(tab) == "1,159 ways to win."
  tab.click("Remove a row")
  expect reason_shown(tab) == "You or Robin would go with the bottom row."
  for button in ["Undo", "Remove a column", "Remove a column"] { tab.click(button) }
  expect verdict(tab) == "4,859 ways to win."
  expect shows_crowd(
    tab,
    crowd_of(". . . 2v 8< / P . . 2^ . / 2> . . . . / 4> . 6< 2v F / 4> . . 2^ 2<"),
  )
  for _ in 0..3 { tab.click("Undo") }
  expect shows_crowd(tab, Draft.first().crowd()) and tab.is_disabled("Undo")

  tab.back()
  expect current_count(tab) == 10
}

test "a party's crowd can be edited too, and editing it again is no edit" {
  tab = open_tab(each("/?party=packed&crowd=7", "/?own=5x3-eee3de-PeeeF-10reeee"))
  hats = tab.texts(css(".stage .hat-number")).sorted()
  tab.click("Edit this crowd")
  expect tab.texts(css(".stage .hat-number")).sorted() == hats
  tab.back()
  tab.click("Edit this crowd")
  tab.click("Undo")
  expect shows_crowd(tab, Draft.first().crowd())
}

test "two tabs share the draft, and neither one's edit or Undo erases the other's" {
  one = open_editor()
  other = open_tab(one.address())
  dab(one, ["Hat 3"], 2, 1)
  dab(other, ["Hat 4"], 3, 1)
  expect one.is_disabled("Undo") and verdict(one) == verdict(other)
  dab(one, [], 4, 1)
  one.click("Undo")
  for tab in [one, other] { expect tab.texts(css(".stage .hat-number")) == ["3", "4"] }
}

test "nor does a tab that slept through the other's edit" {
  tab = open_editor()
  dab(tab, ["Hat 4"], 2, 1)
  tab.store(:local, "draft", `"5x3-eee3de-PeeeF-10reeee"`, is_heard: false)
  tab.click(each("Undo", "Add a row", spot(2, 2), spot(7, 5)))
  expect verdict(tab) == "41,463 ways to win."
    and tab.is_disabled("Undo")
    and tab.is_disabled("Redo")
  tab.reload()
  expect verdict(tab) == "41,463 ways to win."
}

test "with no room to save it, the draft can still be edited, and is saved once there's room" {
  tab = open_editor()
  tab.set_storage_full(true)
  for column in 2..=4 { dab(tab, ["Hat {column}"], column, 1) }
  tab.click("Undo")
  expect tab.texts(css(".stage .hat-number")) == ["2", "3"]
  tab.set_storage_full(false)
  tab.click("Redo")
  tab.reload()
  expect tab.texts(css(".stage .hat-number")) == ["2", "3", "4"]
}
