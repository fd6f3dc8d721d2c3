import test_tabs { BoundingBox, BrowserTab, css, open_tab, role, wait }
import ./editor_helpers { but_standing_wins, reason_shown, spot, verdict }
import ./grid { Direction }
import ./page_helpers { current_count, open_touch_tab, play_moves }
import ./party { Turnout }
import ./tour { City }

with test_tabs

// Half a pixel allows for rounding.
fn is_inside(inner: BoundingBox, outer: BoundingBox) -> Bool {
  inner.x > outer.x - 0.5
    and inner.y > outer.y - 0.5
    and inner.x + inner.width < outer.x + outer.width + 0.5
    and inner.y + inner.height < outer.y + outer.height + 0.5
}

fn screen(width: Int, height: Int) -> BoundingBox {
  BoundingBox { x: 0.0, y: 0.0, width: F64(width), height: F64(height) }
}

test "a count with four hats fits a small laptop window" {
  tab = open_tab("/?city=san_francisco")
  tab.resize(900, 700)
  expect not tab.overflows_horizontally(css("html"))
}

test "a count with four hats keeps them off the board on a small phone" {
  tab = open_tab("/?city=san_francisco")
  tab.resize(320, 640)
  expect is_inside(tab.bounding_box(css(".current .hat-10")), tab.bounding_box(css(".current")))
}

test "the largest crowd fits a phone, and can be played by touch" {
  tab = open_touch_tab("/?city=san_francisco", 360, 740, is_animated: true)
  expect not tab.overflows_horizontally(css("html"))
  tab.tap(css(".target[data-move=right]"))
  expect current_count(tab) == 9
}

// Which side of the square a part is wholly on, if any.
fn side_of_square(tab: BrowserTab, selector: Str) -> Direction? {
  (part, square) = (tab.bounding_box(css(selector)), tab.bounding_box(css(".board")))
  if part.y + part.height <= square.y { return :up }
  if part.y >= square.y + square.height { return :down }
  if part.x + part.width <= square.x { return :left }
  if part.x >= square.x + square.width { return :right }
  none
}

test "the window's size decides which sides of the square the pad and the countdown are on" {
  (sizes, pad, countdown): (List<(Int, Int)>, Direction, Direction) = each(
    ([(900, 700), (1000, 499), (999, 500)], :left, :right),
    ([(899, 700), (899, 500), (480, 490)], :down, :up),
    ([(999, 499), (490, 480)], :right, :down),
  )
  tab = open_tab("/?city=auckland")
  for (width, height) in sizes {
    tab.resize(width, height)
    expect side_of_square(tab, ".pad") == pad and side_of_square(tab, ".countdown") == countdown
  }
}

test "sideways, the tools shrink in a window under 330 pixels high" {
  (height, undo_height) = each((330, 40.0), (329, 30.0))
  tab = open_tab("/?city=auckland")
  tab.resize(800, height)
  expect tab.bounding_box("Undo").height == undo_height
}

// From the smallest phone to a wide screen, with both sides of each width where the layout changes.
const widths: List<Int> = [320, 340, 360, 519, 520, 899, 900, 1024, 1280, 1920]

test "at every width, the page's parts keep to their own room" {
  set_time_limit(120s)

  // San Francisco has every hat, and the largest square.
  tab = open_tab("/?city=san_francisco")
  for width in widths {
    tab.resize(width, 700)
    expect not tab.overflows_horizontally(css("html"))
    parts = tab.bounding_boxes(css("main > *"))
    for at, part in parts { expect not parts[..at].any(other => other.overlaps(part)) }
    for row in 1..=10 {
      count = tab.bounding_box(css("li:nth-child({row}) button"))
      expect is_inside(count, tab.bounding_box(css(".countdown")))
      expect tab.bounding_boxes(css("li:nth-child({row}) .hat")).all(hat => is_inside(hat, count))
    }

    for opener in ["Cities", "How to play"] {
      tab.click(opener)
      title = tab.bounding_box(css("dialog h2"))
      expect not tab.overflows_horizontally(css("dialog"))
      expect tab.bounding_box("Close").x > title.x + title.width - 0.5
      tab.click("Close")
    }
  }
}

test "a broken address's notice is on the first screen, hides no words, and moves nothing as it goes" {
  set_time_limit(120s)
  tab = open_tab("/?crowd=23")
  tab.set_reduced_motion(true)
  for width in widths {
    tab.resize(width, 640)
    tab.reload()
    notice = tab.bounding_box(role(:alert))
    expect is_inside(notice, screen(width, 640))
    expect not tab.bounding_boxes(css("h1, .goal, nav, main > *")).any(it => it.overlaps(notice))
    before = tab.bounding_boxes(css(".board, .pad"))
    tab.press("right")
    expect tab.count(role(:alert)) == 0 and tab.bounding_boxes(css(".board, .pad")) == before
  }
}

// Whether each match is wholly on the screen, and none covers another.
fn all_fit(tab: BrowserTab, selector: Str, window: BoundingBox) -> Bool {
  parts = tab.bounding_boxes(css(selector))
  for at, part in parts {
    if not is_inside(part, window) or parts[..at].any(other => other.overlaps(part)) {
      return false
    }
  }

  not tab.overflows_horizontally(css("html"))
}

test "a phone held sideways shows the largest square, with its buttons and then its ending" {
  (width, height) = each((800, 390), (667, 375))
  tab = open_touch_tab("/?city=san_francisco", width, height)
  playing = ".stone, .count, .news, .pad button, .tools button"
  expect tab.bounding_boxes(css(playing)).size == 63 + 1 + 1 + 5 + 4
  expect all_fit(tab, playing, screen(width, height))
  play_moves(tab, "..........")
  expect tab.is_visible("Try again")
  expect all_fit(tab, ".stone, .count, .result > *", screen(width, height))
}

// Whether all that's needed to play is on the screen, and large enough to use.
fn can_be_played(tab: BrowserTab, window: BoundingBox) -> Bool {
  parts = ".board, .count, .news:not(.sr-only), .pad button, .result, .tools button"
  all_fit(tab, "{parts}, h1, nav, .brief h2, .place, [role=alert]", window)
    and tab.bounding_boxes(css(".stone")).all(stone => stone.width >= 28.0)
    and tab.bounding_boxes(css(".pad button, .result button, .tools button"))
      .all(button => button.width >= 40.0 and button.height >= 30.0)
    and not tab.overflows_horizontally(css(".desk > :not(.sr-only), .desk button"))
}

test "a sideways phone with as little as 280 pixels under its bars shows the whole game" {
  set_time_limit(120s)
  (width, height) = each((800, 280), (844, 290), (740, 304), (640, 280))
  tab = open_touch_tab("/?city=san_francisco", width, height)
  expect can_be_played(tab, screen(width, height))
  tab.visit("/?city=auckland")
  expect can_be_played(tab, screen(width, height))
  play_moves(tab, "..........")
  expect tab.is_visible("Try again") and can_be_played(tab, screen(width, height))
}

// Two common phones, one with the browser's bars showing, and one wider than a narrow desktop
// window.
const roomy_sideways_sizes: List<(Int, Int)> = [(800, 390), (667, 375), (667, 331), (932, 430)]

// The last is the smallest that README.md promises.
const sideways_sizes: List<(Int, Int)> = roomy_sideways_sizes + [(640, 280)]

fn bare_party(columns: Int, rows: Int) -> Text {
  "/?own={columns}x{rows}-P{"e".repeat(columns - 2)}F{"-{"e".repeat(columns)}".repeat(rows - 1)}"
}

test "sideways, every crowd can be played from the first screen" {
  set_time_limit(120s)
  (width, height) = each(sideways_sizes)
  tab = open_touch_tab("/", width, height)
  cities = City.all.map(city => "/?city={city.name}")
  parties = Turnout.all.map(turnout => "/?party={turnout.name}&crowd=4294967295")
  own = [(9, 7), (5, 7), (9, 3)].map(((columns, rows)) => bare_party(columns, rows))
  for address in cities + parties + own + ["/?crowd=23"] {
    tab.visit(address)
    expect can_be_played(tab, screen(width, height))
  }
}

test "sideways, the longest messages and every ending fit too, and the pad keeps still" {
  set_time_limit(120s)
  (width, height) = each(sideways_sizes)
  window = screen(width, height)
  tab = open_touch_tab("/?city=paris", width, height)
  pad = tab.bounding_box(css(".pad"))
  play_moves(tab, ".")
  tab.tap("Hint")
  tab.tap("Step left")
  expect tab.has_text(css(".news"), "You can’t push. There’s no way")
  expect can_be_played(tab, window) and tab.bounding_box(css(".pad")) == pad
  expect is_inside(tab.bounding_box("Rewind to 10"), tab.bounding_box(css(".news")))

  for (city, moves) in [
    ("paris", "..."), ("auckland", ".........."), ("new_york", "v>v<>>v>>>"),
    ("san_francisco", ">.>.v>v>>^"),
  ] {
    tab.visit("/?city={city}")
    play_moves(tab, moves)
    card = tab.bounding_box(css(".result"))
    expect can_be_played(tab, window) and all_fit(tab, ".result > *", card)

    // After a loss, a hint shares the desk with the ending.
    tab.press("h")
    expect can_be_played(tab, window)
      and all_fit(tab, ".result > *", tab.bounding_box(css(".result")))
  }
}

test "sideways, the fullest desks fit at every height from the promised 280 up" {
  set_time_limit(120s)
  width = each(640, 999)
  tab = open_touch_tab("/?city=san_francisco", width, 280)

  // These give the longest message over the pad, and then a hint over an ending.
  for keys in ["up up h left", "space space space space space space space space h"] {
    for key in keys.split(' ') { tab.press(key) }
    wait(1s)
    expect tab.has_text(css(".news"), "There’s no way")
    for height in 280..500 by 10 {
      tab.resize(width, height)
      expect can_be_played(tab, screen(width, height))
    }
  }

  expect tab.is_visible("Try again")
}

test "sideways, the advice and the counts are a scroll away" {
  (width, height) = each(sideways_sizes)
  tab = open_touch_tab("/?city=san_francisco", width, height)
  page = tab.bounding_box(css(".night"))
  expect all_fit(tab, ".board, .desk, .advice, .countdown button", page)
  tab.tap("On 7, the ones and sevens surge.")
  expect tab.count(css(".peeked")) == 1
}

test "sideways, a private party's ending fits, and its other buttons are a scroll away" {
  (width, height) = each(sideways_sizes)
  tab = open_touch_tab(bare_party(9, 7), width, height)
  play_moves(tab, ">>>>>>>...")
  expect tab.is_visible("Make a crowd") and can_be_played(tab, screen(width, height))
  page = tab.bounding_box(css(".night"))
  expect all_fit(tab, ".board, .desk, .advice, .countdown, .crowd-actions > *", page)
}

const editor_parts = ".stone, .verdict, .remark, .editor button, h1, nav"

const editor_sizes: List<(Int, Int)> =
  [(390, 664), (360, 640), (900, 700), (1366, 768)] + roomy_sideways_sizes

test "the editor's square, brushes and verdict are on the screen together, and keep still" {
  set_time_limit(120s)
  (width, height) = each(editor_sizes)
  window = screen(width, height)
  tab = open_touch_tab("/?city=san_francisco", width, height)
  tab.tap("Edit this crowd")
  buttons = tab.bounding_boxes(css(".editor button"))
  expect buttons.size == 18 + 4 + 4 and buttons.all(it => it.width >= 28.0 and it.height >= 36.0)
  expect tab.bounding_boxes(css(".spot")).all(it => it.width >= 28.0)
  expect all_fit(tab, editor_parts, window)

  // These give the longest verdict, a narrow square, and the longest refusal.
  for target in [
    Text("Eraser"), spot(2, 5), "Robin", spot(9, 7), "Remove a column", "Remove a row",
  ] {
    tab.tap(target)
    expect all_fit(tab, editor_parts, window)
      and tab.bounding_boxes(css(".editor button")) == buttons
    expect not tab.overflows_horizontally(css(".editor p, .editor button, .size"))
  }

  expect verdict(tab).starts_with("No way") and reason_shown(tab).ends_with("the bottom row.")
}

test "the editor has room to say that standing still wins, and that a friend is too far in" {
  set_time_limit(120s)
  (width, height) = each(editor_sizes)
  tab = open_touch_tab("/?editor", width, height)
  buttons = tab.bounding_boxes(css(".editor button"))
  for target in [
    Text("Robin"), spot(6, 3), "Hat 5", "Facing left", spot(7, 3), "You",
    spot(2, 3), "Remove a column", "Robin", spot(4, 1),
  ] {
    tab.tap(target)
  }

  expect verdict(tab).ends_with(but_standing_wins) and reason_shown(tab).ends_with("two columns.")
  expect all_fit(tab, editor_parts, screen(width, height))
    and tab.bounding_boxes(css(".editor button")) == buttons
  expect not tab.overflows_horizontally(css(".editor p"))
  expect all_fit(tab, ".verdict span", tab.bounding_box(css(".verdict")))
  expect not tab.bounding_box(css(".remark")).overlaps(tab.bounding_box(css(".brushes")))
}

test "the Cities dialog shows Make a crowd without scrolling, on a laptop or an upright phone" {
  (width, height) = each((390, 664), (1366, 768))
  tab = open_touch_tab("/", width, height)
  tab.tap("Cities")
  expect is_inside(tab.bounding_box("Make a crowd"), tab.bounding_box(css("dialog")))
}
