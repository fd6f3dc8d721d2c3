import random
import test_tabs { BrowserTab, css, open_tab, wait }
import ./game { Game, Move, all_moves }
import ./page_helpers {
  is_on_stone, moves_made, open_quiet_tab, open_touch_tab, play_moves, press_move, tab_to,
}
import ./tour { City }
import ./words

with test_tabs

test "the forecast follows the pointer, and otherwise supposes that the player stands still" {
  tab = open_tab("/")
  route = css(".for-player polyline")
  play_moves(tab, ">>")
  expect tab.count(route) == 0
  tab.hover(each(css(".target[data-move=down]"), "Step down"))
  expect tab.attribute(route, "points") == "200,200 300,200"
  tab.hover("Undo")
  expect tab.count(route) == 0
  play_moves(tab, "v.")
  expect tab.attribute(route, "points") == "300,200 400,200"
  expect is_on_stone(tab, ".for-player circle", 5, 3)
}

test "the forecast shows where the friend will be shoved" {
  tab = open_tab("/?city=new_york")
  play_moves(tab, ".")
  expect tab.attribute(css(".for-friend polyline"), "points") == "800,300 800,400"
}

test "the forecast puts a cross on the curb where a friend is about to be swept out" {
  tab = open_quiet_tab("/?city=paris")
  play_moves(tab, "..")
  expect tab.attribute(css(".for-friend polyline"), "points") == "700,200 750,200"
  expect tab.count(css(".for-friend .exit")) == 1 and tab.count(css(".forecast circle")) == 0

  tab.visit("/?city=mumbai")
  play_moves(tab, ">>")
  tab.hover("Step left")
  expect tab.attribute(css(".for-player polyline"), "points") == "100,400 100,450"
  expect tab.count(css(".for-player .exit")) == 1
}

test "after a move, the forecast forgets the one that was pointed at" {
  tab = open_quiet_tab("/")
  play_moves(tab, ">>")
  tab.hover("Step up")
  play_moves(tab, "v.")
  expect tab.attribute(css(".for-player polyline"), "points") == "300,200 400,200"
}

test "a player who is about to click the same step again is warned that it sweeps them out" {
  tab = open_quiet_tab("/?city=london")
  tab.click("Step down")
  wait(1s)
  expect tab.count(css(".for-player .exit")) == 1
  tab.click("Step down")
  wait(1s)
  expect tab.is_visible("Swept away!")
}

test "pointing at a blocked step doesn't hide the warning" {
  tab = open_quiet_tab("/?city=new_york")
  play_moves(tab, ".")
  tab.hover("Step left")
  expect tab.count(css(".for-player .exit")) == 1
}

test "a player with only a keyboard can see where a step leads before taking it" {
  tab = open_quiet_tab("/?city=london")
  play_moves(tab, "v")
  tab.focus("Step up")
  tab.press("tab")
  expect tab.is_focused("Step down") and tab.count(css(".for-player .exit")) == 1
}

// What marks the end of a friend's route.
type Mark = nothing | ring(x: Int, y: Int) | cross

fn mark_shown(tab: BrowserTab, role: Role) -> Mark {
  group = if role == :player { ".for-player" } else { ".for-friend" }
  if tab.count(css("{group} .exit")) > 0 { return :cross }
  ring = css("{group} circle")
  if tab.count(ring) == 0 { return :nothing }
  x = tab.attribute(ring, "cx")?.to_int() else panic("the ring has no cx")
  y = tab.attribute(ring, "cy")?.to_int() else panic("the ring has no cy")
  :ring(x, y)
}

// What really happens to a friend if this move is made.
fn mark_due(game: Game, move: Move, role: Role) -> Mark {
  spot = game.after(move)?.crowd.spot_of(role) else return :cross
  if game.crowd_after(move)?.spot_of(role) == spot { return :nothing }
  :ring(spot.x * 100, spot.y * 100)
}

test "whatever came before, the forecast is true of the move that's aimed at, or of standing still" {
  set_time_limit(120s)
  city = each(City.mumbai, City.london, City.rio, City.new_york)
  tab = open_quiet_tab("/?city={city.name}")
  var rng = random.new(city.number())
  start = Game(tour.puzzle_in(city).crowd)
  var game = copy start
  var aimed = Move.stay
  for _ in 0..60 {
    move = all_moves[rng.below(all_moves.size)]
    match rng.below(6) {
      0 => {
        tab.hover(words.move_name(move))
        aimed = move
      }
      1 => {
        tab.hover(words.move_name(move))
        tab.hover("Cities")
        aimed = :stay
      }
      2 => if game.after(move) is some(next) {
        press_move(tab, move)
        (game, aimed) = (next, :stay)
      }
      3 => if game.after(move) is some(next) {
        tab.click(css(".target[data-move={move.word()}]"))
        (game, aimed) = (next, :stay)
      }
      else => {
        tab.click(words.move_name(move))
        if game.after(move) is some(next) { game = next }
        aimed = move
      }
    }

    if game.ending() is not none {
      tab.press("r")
      (game, aimed) = (copy start, :stay)
    }

    wait(1s)
    coming = if game.after(aimed) is none { Move.stay } else { aimed }
    for role in [Role.player, :friend] {
      expect mark_shown(tab, role) == mark_due(game, coming, role)
    }
  }
}

test "on a pad button that's been tabbed to, Space makes the move that's forecast" {
  set_time_limit(120s)
  city = each(City.mumbai, City.london, City.rio, City.new_york)
  tab = open_quiet_tab("/?city={city.name}")
  var rng = random.new(city.number())
  var timeline: List<Game> = [Game(tour.puzzle_in(city).crowd)]
  for _ in 0..8 {
    move = all_moves[rng.below(all_moves.size)]
    tab_to(tab, words.move_name(move))
    for _ in 0..8 {
      game = timeline[timeline.size - 1]
      coming = if game.after(move) is none { Move.stay } else { move }
      for role in [Role.player, :friend] {
        expect mark_shown(tab, role) == mark_due(game, coming, role)
      }

      match rng.below(7) {
        0 => tab.hover(words.move_name(all_moves[rng.below(all_moves.size)]))
        1 => tab.hover(css(".target[data-move=stay]"))
        2 => tab.hover("Cities")
        3 => tab.press("h")
        4 => {
          tab.press("z")
          timeline.truncate(max(timeline.size - 1, 1))
        }
        else => {
          tab.press("space")
          if game.after(move) is some(next) { timeline.push(next) }
        }
      }

      last = timeline[timeline.size - 1]
      expect moves_made(tab) == last.moves.map(words.move_name)
      if last.ending() is not none {
        tab.press("r")
        timeline.truncate(1)
      }

      wait(1s)
    }
  }
}

test "a finger that has left the pad aims at nothing" {
  tab = open_touch_tab("/?city=london", is_animated: true)
  tab.tap("Step down")
  wait(1s)
  game = Game(tour.puzzle_in(:london).crowd).after(:step(:down)) else panic("the step is blocked")
  expect mark_shown(tab, :player) == mark_due(game, :stay, :player)
  tab.hover("Step down")
  expect mark_shown(tab, :player) == :cross
}

// All that the board says of what's to come: each friend's mark, and the hats that are lit.
fn preview(tab: BrowserTab) -> (Mark, Mark, List<Text>) {
  (mark_shown(tab, :player), mark_shown(tab, :friend), tab.texts(css(".ready .hat-number")))
}

test "whatever the pointer can preview, so can the keyboard, and it ends when the focus moves on" {
  (city, moves) = each(("london", "v"), ("mumbai", ">>"), ("new_york", "."))
  key = each("tab", "shift+tab")
  tab = open_quiet_tab("/?city={city}")
  play_moves(tab, moves)
  at_rest = preview(tab)
  var seen = List<(Text, (Mark, Mark, List<Text>))>()

  // Each walk starts at one end of the pad, the tools and the countdown.
  tab.focus(if key == "tab" { "Unmute" } else { css("li:last-child button") })
  for _ in 0..tab.count(css("main button:enabled")) - 1 {
    tab.press(key)
    label = tab.name_of(css(":focus"))
    if label.starts_with("On ") { tab.press("enter") }
    seen.push((label, preview(tab)))
  }

  tab.focus("Cities")
  expect preview(tab) == at_rest and seen.any(it => it.1 != at_rest)
  for (label, by_keyboard) in seen {
    tab.hover(label)
    expect by_keyboard == preview(tab)
  }
}
