import test_tabs { css, open_tab }
import ./draft { Draft }
import ./editor_helpers { always_swept_out, dab, open_editor, reason_shown, spot, verdict }
import ./page_helpers {
  go_on, has_notice, is_at, open_quiet_tab, open_touch_tab, play_moves, shows_crowd, tally,
}

with test_tabs

test "the first draft has just the friends, and the verdict follows each edit" {
  tab = open_editor()
  expect shows_crowd(tab, Draft.first().crowd()) and verdict(tab) == "23,622 ways to win."
  dab(tab, ["Hat 10", "Facing right"], 6, 3)
  expect is_at(tab, "Hat 10 facing right", 6, 3) and verdict(tab) == always_swept_out
  dab(tab, ["Facing left"], 6, 3)
  expect is_at(tab, "Hat 10 facing left", 6, 3) and verdict(tab) == "7,560 ways to win."
  expect tab.name_of(spot(6, 3)) == "Column 6, row 3: Hat 10 facing left"
  dab(tab, ["Eraser"], 6, 3)
  expect shows_crowd(tab, Draft.first().crowd()) and verdict(tab) == "23,622 ways to win."
}

test "the brush in use is marked, and the reveler's is kept while another is used" {
  tab = open_editor()
  for brush in ["Facing up", "Hat 7", "Robin"] { tab.click(brush) }
  expect tab.name_of(css("[aria-pressed=true]")) == "Robin"
  dab(tab, ["Reveler"], 2, 2)
  expect is_at(tab, "Hat 7 facing up", 2, 2) and tab.count(css("[aria-pressed=true]")) == 3
  expect tab.attribute(each("Reveler", "Hat 7", "Facing up"), "aria-pressed") == "true"
}

test "a refused edit says why, until the next one" {
  tab = open_editor()
  dab(tab, ["You"], 3, 2)
  expect reason_shown(tab) == "You start in one of the first two columns."
    and is_at(tab, "You", 1, 3)
  dab(tab, [], 1, 2)
  expect reason_shown(tab) == "" and is_at(tab, "You", 1, 2)
}

test "the game's keys do nothing in the editor" {
  tab = open_editor()
  play_moves(tab, ">>v.......")
  expect tab.texts(css(".count")) == ["10"] and tally(tab) == "0 of 12 cities solved"
}

test "a reload stays in the editor with the draft, and a spoiled draft costs no city" {
  tab = open_quiet_tab("/")
  play_moves(tab, ">>v.......")
  tab.click("Cities")
  tab.click("Make a crowd")
  expect tab.count(css(".confetti, .firework")) == 0
  dab(tab, ["Hat 10"], 6, 3)
  tab.reload()
  expect is_at(tab, "Hat 10 facing right", 6, 3) and verdict(tab) == always_swept_out

  tab.visit("/?own=5x3-eee3de-PeeeF-10reeee")
  play_moves(tab, ">>...>....")
  go_on(tab, "Make a crowd")
  expect is_at(tab, "Hat 10 facing right", 6, 3) and tab.count(css(".stage .person")) == 3
  expect tally(tab) == "1 of 12 cities solved"

  tab.store(:local, "draft", each("nonsense", "", "7", `"4x3-eeee-PeeF-eeee"`, `"7x5-eeeeeee"`))
  tab.reload()
  expect shows_crowd(tab, Draft.first().crowd()) and tally(tab) == "1 of 12 cities solved"
  dab(tab, ["Hat 3"], 2, 1)
  tab.reload()
  expect is_at(tab, "Hat 3 facing right", 2, 1)
}

test "a draft that was saved earlier is read" {
  tab = open_editor()
  tab.store(:local, "draft", `"5x3-eee3de-PeeeF-10reeee"`)
  tab.reload()
  expect verdict(tab) == "41,463 ways to win."
}

test "an address that asks for a crowd doesn't open the editor" {
  (query, title) =
    each(("city=rio", "Rio"), ("party=busy&crowd=7", "After-party"), ("own=x", "Auckland"))
  tab = open_tab("/?editor&{query}")
  expect tab.texts(css("main h2"))[0] == title and has_notice(tab) == (query == "own=x")
}

test "Make a crowd in the editor adds nothing for Back to go through" {
  tab = open_editor()
  tab.click("Cities")
  tab.click("Make a crowd")
  tab.back()
  expect tab.texts(css(".brief h2")) == ["Auckland"]
}

test "a crowd can be made and copied by taps, on a phone held either way" {
  (width, height) = each((390, 664), (667, 375))
  tab = open_touch_tab("/", width, height)
  for label in ["Cities", "Make a crowd", "Copy link"] { tab.tap(label) }
  expect verdict(tab) == "23,622 ways to win." and tab.is_visible("Link copied.")
  expect (tab.copied() else "").ends_with("?own=7x5-eeeeeee-eeeeeee-PeeeeeF-eeeeeee-eeeeeee")
  for target in [Text("Hat 10"), "Facing right", spot(6, 3)] { tab.tap(target) }
  expect verdict(tab) == always_swept_out
    and tab.is_disabled("Play")
    and tab.is_disabled("Copy link")
  for target in [Text("Facing left"), spot(6, 3), spot(6, 3)] { tab.tap(target) }
  expect verdict(tab) == "7,560 ways to win."
  tab.tap("Undo")
  expect is_at(tab, "Hat 10 facing right", 6, 3)
  tab.tap("Undo")
  expect verdict(tab) == "23,622 ways to win." and tab.is_disabled("Undo")
}
