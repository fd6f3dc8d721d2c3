import random
import test_tabs { css, wait }
import ./game { all_moves }
import ./page_helpers { open_quiet_tab, shows_crowd }
import ./tour { City }
import ./words

test "however moves and undoing are mixed, the page shows the game that's left" with test_tabs {
  set_time_limit(120s)
  city = each(City.all)
  tab = open_quiet_tab("/?city={city.name}")
  var rng = random.new(city.number())

  // Every position that Undo or Redo can reach, and the index of the one that's being played.
  var timeline: List<Game> = [Game(tour.puzzle_in(city).crowd)]
  var now = 0
  for _ in 0..80 {
    match rng.below(24) {
      0..=2 => {
        tab.press("z")
        now = max(now - 1, 0)
      }
      3..=5 => {
        tab.press("y")
        now = min(now + 1, timeline.size - 1)
      }
      6 => {
        tab.press("r")
        now = 0
      }
      7 => if now > 0 {
        now = rng.below(now)
        tab.click("Go back to {10 - now}")
      }
      8 => tab.press("h")
      9 => wait(300ms)
      10 => {
        wait(1s)
        expect shows_crowd(tab, timeline[now].crowd)
        expect tab.count(css(".result")) == Int(timeline[now].ending() is not none)
      }
      else => {
        move = all_moves[rng.below(all_moves.size)]
        tab.press(if move is :step(direction) { direction.name } else { "space" })
        if timeline[now].after(move) is some(next) {
          now += 1
          timeline.truncate(now)
          timeline.push(next)
        }
      }
    }

    expect tab.texts(css(".past small")) == timeline[now].moves.map(words.move_name)
    expect tab.is_disabled("Undo") == (now == 0)
    expect tab.is_disabled("Redo") == (now == timeline.size - 1)
  }

  wait(1s)
  expect shows_crowd(tab, timeline[now].crowd)
}
