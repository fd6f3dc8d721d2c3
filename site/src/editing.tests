import random { Rng }
import test_tabs { BrowserTab, css, open_tab }
import ./draft { Draft }
import ./crowd { Crowd }
import ./editor_helpers {
  always_swept_out, but_standing_wins, dab, open_editor, reason_shown, spot, verdict,
}
import ./helpers { crowd_of }
import ./page_helpers {
  current_count, is_at, open_quiet_tab, play_moves, shows_crowd, win_by_hints,
}
import ./plain { Cells }
import ./tour { City }
import ./words

with test_tabs

test "an edit that's refused or changes nothing is no step for Undo, and costs no Redo" {
  tab = open_editor()
  expect tab.is_disabled("Undo") and tab.is_disabled("Redo")
  dab(tab, ["Hat 10", "Facing right"], 6, 3)
  dab(tab, ["Facing left"], 6, 3)
  dab(tab, [], 6, 3)
  tab.click("Undo")
  expect is_at(tab, "Hat 10 facing right", 6, 3) and verdict(tab) == always_swept_out
  tab.click("Undo")
  expect verdict(tab) == "23,622 ways to win." and tab.is_disabled("Undo")

  dab(tab, ["Eraser"], 2, 2)
  dab(tab, [], 1, 3)
  dab(tab, ["You"], 1, 3)
  expect reason_shown(tab) == "" and tab.is_disabled("Undo")
  tab.click("Redo")
  tab.click("Redo")
  expect verdict(tab) == "7,560 ways to win." and tab.is_disabled("Redo")
}

test "the square grows to 9 by 7 and no further" {
  tab = open_editor()
  for button in ["Add a column", "Add a column", "Add a row", "Add a row"] { tab.click(button) }
  expect is_at(tab, "Robin", 9, 3) and verdict(tab) == "1,070 ways to win."
  expect tab.texts(css(".size span")) == ["9 columns", "7 rows"]
  tab.click("Add a column")
  expect reason_shown(tab) == "The square can have 9 columns at most."
  tab.click("Add a row")
  expect reason_shown(tab) == "The square can have 7 rows at most."
    and tab.count(css(".stone")) == 63

  dab(tab, ["You"], 1, 1)
  dab(tab, ["Robin"], 9, 7)
  expect verdict(tab) == "No way to Robin. At best you end 3 steps short."
  dab(tab, [], 9, 5)
  expect verdict(tab) == "No way to Robin. At best you end 1 step short."
  dab(tab, [], 9, 4)
  expect verdict(tab) == "165 ways to win."
}

test "Edit this crowd takes its start as one edit, and each refusal has its reason" {
  tab = open_quiet_tab("/")
  play_moves(tab, ">")
  tab.click("Edit this crowd")
  auckland = tour.puzzle_in(:auckland).crowd
  expect shows_crowd(tab, auckland) and verdict(tab) == "969 ways to win."
  for (brush, column, row, reason) in [
    ("You", 3, 2, "You start in one of the first two columns."),
    ("You", 1, 3, "That spot is taken. Pick a free one."),
    ("Robin", 5, 4, "Robin starts in one of the last two columns."),
    ("Reveler", 7, 4, "You and Robin can’t be covered."),
    ("Eraser", 1, 2, "You and Robin can’t be erased."),
  ] {
    dab(tab, [brush], column, row)
    expect reason_shown(tab) == reason and shows_crowd(tab, auckland)
  }

  tab.click("Remove a row")
  expect verdict(tab) == "1,159 ways to win."
  tab.click("Remove a row")
  expect reason_shown(tab) == "You or Robin would go with the bottom row."
  for button in ["Undo", "Remove a column", "Remove a column"] { tab.click(button) }
  expect verdict(tab) == "4,859 ways to win."
  expect shows_crowd(
    tab,
    crowd_of(". . . 2v 8< / P . . 2^ . / 2> . . . . / 4> . 6< 2v F / 4> . . 2^ 2<"),
  )
  for _ in 0..3 { tab.click("Undo") }
  expect shows_crowd(tab, Draft.first().crowd()) and tab.is_disabled("Undo")

  tab.back()
  expect current_count(tab) == 10
}

test "an edit that breaks two rules is refused for the size or the side, and changes nothing" {
  tab = open_quiet_tab("/?own=5x3-Peeee-eeeee-eeeeF")
  tab.click("Edit this crowd")
  expect verdict(tab) == "55,530 ways to win."
  tab.click("Remove a row")
  expect reason_shown(tab) == "The square needs at least 3 rows."
  tab.click("Remove a column")
  expect reason_shown(tab) == "The square needs at least 5 columns."
  dab(tab, ["You"], 5, 3)
  expect reason_shown(tab) == "You start in one of the first two columns."
  expect shows_crowd(tab, crowd_of("P . . . . / . . . . . / . . . . F"))
  expect tab.stored(:local, "draft") == `"5x3-Peeee-eeeee-eeeeF"`
}

test "either of Auckland's friends can move one step in, and the spot has to be free" {
  tab = open_quiet_tab("/")
  tab.click("Edit this crowd")
  dab(tab, ["You"], 2, 2)
  expect is_at(tab, "You", 2, 2) and verdict(tab) == "10,988 ways to win."
  tab.click("Undo")
  dab(tab, ["Robin"], 6, 4)
  expect verdict(tab) == "559 ways to win."
  dab(tab, [], 7, 5)
  expect reason_shown(tab) == "That spot is taken. Pick a free one." and is_at(tab, "Robin", 6, 4)
}

test "on the largest square, a shove from behind Robin makes a win that the hints find" {
  tab = open_editor()
  for button in ["Add a column", "Add a column", "Add a row", "Add a row"] { tab.click(button) }
  dab(tab, ["You"], 2, 1)
  dab(tab, ["Robin"], 9, 7)
  expect verdict(tab) == "No way to Robin. At best you end 2 steps short."
  dab(tab, [], 8, 7)
  expect verdict(tab) == "No way to Robin. At best you end 1 step short."
  dab(tab, ["Hat 10", "Facing left"], 9, 7)
  expect verdict(tab) == "462 ways to win."
  tab.click("Play")
  win_by_hints(tab)
  expect tab.is_visible("Happy New Year!")
}

test "a party's crowd can be edited too, and editing it again is no edit" {
  tab = open_tab(each("/?party=packed&crowd=7", "/?own=5x3-eee3de-PeeeF-10reeee"))
  hats = tab.texts(css(".stage .hat-number")).sorted()
  tab.click("Edit this crowd")
  expect tab.texts(css(".stage .hat-number")).sorted() == hats
  tab.back()
  tab.click("Edit this crowd")
  tab.click("Undo")
  expect shows_crowd(tab, Draft.first().crowd())
}

test "two tabs share the draft, and neither one's edit or Undo erases the other's" {
  one = open_editor()
  other = open_tab(one.address())
  dab(one, ["Hat 3"], 2, 1)
  dab(other, ["Hat 4"], 3, 1)
  expect one.is_disabled("Undo") and verdict(one) == verdict(other)
  dab(one, [], 4, 1)
  one.click("Undo")
  for tab in [one, other] { expect tab.texts(css(".stage .hat-number")) == ["3", "4"] }
}

test "a tab that slept through another's edit doesn't erase it" {
  tab = open_editor()
  dab(tab, ["Hat 4"], 2, 1)
  tab.store(:local, "draft", `"5x3-eee3de-PeeeF-10reeee"`, is_heard: false)
  tab.click(each("Undo", "Add a row", spot(2, 2), spot(7, 5)))
  expect verdict(tab) == "41,463 ways to win."
    and tab.is_disabled("Undo")
    and tab.is_disabled("Redo")
  tab.reload()
  expect verdict(tab) == "41,463 ways to win."
}

test "with no room to save it, the draft can still be edited, and is saved once there's room" {
  tab = open_editor()
  tab.set_storage_full(true)
  for column in 2..=4 { dab(tab, ["Hat {column}"], column, 1) }
  tab.click("Undo")
  expect tab.texts(css(".stage .hat-number")) == ["2", "3"]
  tab.set_storage_full(false)
  tab.click("Redo")
  tab.reload()
  expect tab.texts(css(".stage .hat-number")) == ["2", "3", "4"]
}

test "Undo reaches back past a thousand edits" {
  set_time_limit(120s)
  tab = open_editor()
  tab.store(:local, "draft", `"5x3-eeeee-Pee10rF-eeeee"`)
  for _ in 0..501 {
    tab.click("Add a row")
    tab.click("Remove a row")
  }

  for _ in 0..1001 { tab.press("z") }
  expect tab.count(css(".stone")) == 20 and tab.is_enabled("Undo")
}

const buttons: List<Text> = ["Add a row", "Remove a row", "Add a column", "Remove a column"]

// README.md's rules for the editor, on the second version's cells. A refused edit gives none.
fn plain_resize(cells: Cells, button: Str) -> Cells? {
  var after = copy cells
  (robin_x, _) = try plain.find(cells, :friend)
  match button {
    "Add a row" => after.push(List<Role?>.filled(cells[0].size, none))
    "Remove a row" => after.truncate(cells.size - 1)
    "Add a column" => for edit row in after { row.insert(robin_x, none) }
    else => for edit row in after { _ = row.remove(robin_x - 1) }
  }

  if 3 <= after.size <= 7 and 5 <= after[0].size <= 9 and has_both_friends(after) {
    after
  } else {
    none
  }
}

fn plain_paint(cells: Cells, paint_with: Role?, x: Int, y: Int) -> Cells? {
  var after = copy cells
  if paint_with is some(who) and who is :player | :friend {
    (from_x, from_y) = try plain.find(cells, who)
    after[from_y][from_x] = none
    steps_in = if who == :player { x } else { cells[0].size - 1 - x }
    if steps_in > 1 or after[y][x] is not none { return none }
  }

  after[y][x] = paint_with
  if has_both_friends(after) { after } else { none }
}

fn has_both_friends(cells: Cells) -> Bool {
  plain.find(cells, :player) is not none and plain.find(cells, :friend) is not none
}

fn pick_at_random(tab: BrowserTab, edit rng: Rng) -> Role? {
  (number, way) = (rng.between(1, 10), Direction.all[rng.below(4)])
  (labels, picked): (List<Text>, Role?) = match rng.below(8) {
    0 => (["You"], Role.player)
    1 => (["Robin"], Role.friend)
    2 => (["Eraser"], none)
    else => (["Hat {number}", "Facing {way.name}"], Role.reveler(number, way))
  }

  for label in labels { tab.click(label) }
  picked
}

test "however edits, undoing, playing and links are mixed, the draft and its verdict are right" {
  set_time_limit(120s)
  seed = each(1..=8)
  var rng = random.new(seed)
  tab = open_editor()

  // Few drafts are won by standing still, so the last two runs start from one.
  if seed > 6 { tab.store(:local, "draft", `"6x3-eeeeee-10rPeeF10l-eeeeee"`) }
  start = if seed > 6 {
    crowd_of(". . . . . . / 10> P . . F 10< / . . . . . .")
  } else {
    Draft.first().crowd()
  }

  // Every draft that Undo or Redo can reach, and the index of the one that's shown.
  var timeline: List<Cells> = [plain.cells_of(start)]
  var now = 0
  for _ in 0..60 {
    var edited: Cells? = timeline[now]
    match rng.below(24) {
      0..=2 => {
        tab.press("z")
        now = max(now - 1, 0)
        edited = timeline[now]
      }
      3..=4 => {
        tab.press("y")
        now = min(now + 1, timeline.size - 1)
        edited = timeline[now]
      }
      5..=6 => if tab.is_enabled("Play") {
        tab.click("Play")
        expect shows_crowd(tab, crowd_in(timeline[now]))
        play_moves(tab, ">.")
        tab.press("z")
        tab.back()
      }
      7 => {
        tab.visit("/?own=5x3-eee3de-PeeeF-10reeee")
        tab.click("Cities")
        tab.click("Make a crowd")
        (timeline, now) = ([timeline[now]], 0)
      }
      8 => {
        city = City.all[rng.below(12)]
        for label in ["Cities", city.title, "Edit this crowd"] { tab.click(label) }
        edited = plain.cells_of(tour.puzzle_in(city).crowd)
      }
      9..=13 => {
        button = buttons[rng.below(4)]
        tab.click(button)
        edited = plain_resize(timeline[now], button)
        expect (reason_shown(tab) != "") == (edited is none)
      }
      else => {
        width = timeline[now][0].size
        (x, y) = (
          [0, 1, width - 2, width - 1, rng.below(width), rng.below(width)][rng.below(6)],
          rng.below(timeline[now].size),
        )
        edited = plain_paint(timeline[now], pick_at_random(tab, edit rng), x, y)
        tab.click(spot(x + 1, y + 1))
        expect (reason_shown(tab) != "") == (edited is none)
      }
    }

    if edited is some(cells) and cells != timeline[now] {
      now += 1
      timeline.truncate(now)
      timeline.push(cells)
    }

    expected = plain.verdict(timeline[now])
    is_won_standing = plain.is_won_standing(timeline[now])
    caveat = if is_won_standing { " {but_standing_wins}" } else { "" }
    expect shows_crowd(tab, crowd_in(timeline[now]))
      and verdict(tab) == "{words.finding(expected)}{caveat}"
    expect tab.is_enabled("Play") == (expected is :ways(_) and not is_won_standing)
    expect tab.is_enabled("Copy link") == tab.is_enabled("Play")
    expect tab.is_disabled("Undo") == (now == 0)
      and tab.is_disabled("Redo") == (now == timeline.size - 1)
  }
}

fn crowd_in(cells: Cells) -> Crowd { (Draft.of(cells) else panic("that's no draft")).crowd() }
