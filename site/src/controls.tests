import test_tabs { BrowserTab, css, open_tab, wait }
import ./page_helpers { current_count, is_at, open_quiet_tab, open_touch_tab, play_moves }

with test_tabs

// The outlines of the icons, on a grid of 24 by 24. An arrow's tip is where its `l` turns.
table Picture | outline: Str {
  left        | "M12 19l-7-7 7-7M19 12H5"
  right       | "M5 12h14M12 5l7 7-7 7"
  up          | "M5 12l7-7 7 7M12 19V5"
  down        | "M12 5v14M19 12l-7 7-7-7"
  dot         | "M11 12a1 1 0 1 0 2 0a1 1 0 1 0 -2 0zM2 12a10 10 0 1 0 20 0a10 10 0 1 0 -20 0z"
}

fn picture_on(tab: BrowserTab, label: Str) -> Picture? {
  outline = try tab.attribute(css("[aria-label='{label}'] path"), "d")
  Picture.all.first_where(picture => picture.outline == outline)
}

// Each button's label and picture, and how far it moves the player across and down.
const pad: List<(Text, Picture, Int, Int)> = [
  ("Step left", :left, -1, 0),
  ("Step right", :right, 1, 0),
  ("Step up", :up, 0, -1),
  ("Step down", :down, 0, 1),
  ("Stand still", :dot, 0, 0),
]

test "each pad button moves the way that its picture points, and the countdown keeps that picture" {
  (label, picture, across, down) = each(pad)

  // On 7 in Auckland nobody else moves, and all four spots around the player are free.
  tab = open_quiet_tab("/")
  play_moves(tab, ">..")
  expect is_at(tab, "You", 2, 2) and tab.count(css(".blocked")) == 0
  expect picture_on(tab, label) == picture
  tab.click(label)
  expect is_at(tab, "You", 2 + across, 2 + down)
  expect picture_on(tab, "Go back to 7") == picture
}

test "each pad button is on the side that it steps to" {
  tab = open_tab("/")
  middle = tab.bounding_box("Stand still")
  for (label, _, across, down) in pad {
    button = tab.bounding_box(label)
    expect ((button.x - middle.x) / middle.width).round() == F64(across)
    expect ((button.y - middle.y) / middle.height).round() == F64(down)
  }
}

test "just the steps that can't be taken are dimmed" {
  tab = open_tab("/")
  dimmed =
    pad.map(it => it.0).filter(label => tab.count(css(".blocked[aria-label='{label}']")) == 1)
  expect dimmed == ["Step left", "Step down"]
}

test "after an ending, two clicks on Undo take back two moves" {
  set_time_limit(120s)
  (width, height) = each((1280, 800), (1366, 650), (390, 800))
  tab = open_touch_tab("/?city=auckland", width, height)
  play_moves(tab, each("..........", ">>v......."))
  expect tab.count(css(".result")) == 1
  tab.hover("Undo")
  for _ in 0..2 {
    tab.pointer_down()
    tab.pointer_up()
  }

  expect tab.count(css(".past")) == 8 and current_count(tab) == 2 and tab.is_enabled("Redo")
}

// Wide, upright and sideways, each both roomy and cramped.
const sizes: List<(Int, Int)> = [
  (1280, 800), (900, 560), (390, 800), (390, 700), (320, 568), (800, 390), (667, 331), (640, 280),
]

// A city, and the moves before a Space that ends its game. They have each kind of ending.
const last_moves: List<(Text, Text)> = [
  ("auckland", "........."), ("auckland", ">>v......"), ("paris", ".."), ("new_york", "."),
]

test "tools that are in sight keep still, whatever ending or message comes or goes" {
  set_time_limit(120s)
  (width, height) = each(sizes)

  // Buttons are taller on a touch screen.
  tab = if each(true, false) { open_touch_tab("/", width, height) } else { open_quiet_tab("/") }
  tab.resize(width, height)
  for (city, moves) in last_moves {
    tab.visit("/?city={city}")
    play_moves(tab, moves)

    // The page is scrolled just enough to show the top of the tools, and then to its end.
    for scroll in [tab.bounding_box(css(".tools")).y + 30.0 - F64(height), 2000.0] {
      tab.scroll_by(css("h1"), 0.0, scroll)
      tools = tab.bounding_boxes(css(".tools button"))
      for key in ["h", "left", "space", "h", "z", "y", "z"] {
        tab.press(key)
        expect tab.bounding_boxes(css(".tools button")) == tools
        wait(2s)
        expect tab.bounding_boxes(css(".tools button")) == tools
      }
    }
  }
}
