import random
import test_tabs { css, wait }
import ./game { all_moves }
import ./page_helpers { moves_made, open_quiet_tab, press_move, shows_crowd, status }
import ./tour { City }
import ./words

test "however moves and undoing are mixed, the page shows the game that's left" with test_tabs {
  set_time_limit(120s)
  city = each(City.all)
  tab = open_quiet_tab("/?city={city.name}")
  var rng = random.new(city.number())

  // Every position that Undo or Redo can reach, and the index of the one that's being played.
  var timeline: List<Game> = [Game(tour.puzzle_in(city).crowd)]
  var now = 0

  // What the player has done since the position last changed.
  var has_asked = false, has_bumped = false
  for _ in 0..80 {
    before = now
    match rng.below(24) {
      0..=2 => {
        tab.press("z")
        now = max(now - 1, 0)
      }
      3..=5 => {
        tab.press("y")
        now = min(now + 1, timeline.size - 1)
      }
      6 => {
        tab.press("r")
        now = 0
      }
      7 => if now > 0 {
        now = rng.below(now)
        tab.click("Go back to {10 - now}")
      }
      8 => {
        tab.press("h")
        (has_asked, has_bumped) = (timeline[now].ending() != :together, false)
      }
      9 => wait(300ms)
      10 => {
        wait(1s)
        expect shows_crowd(tab, timeline[now].crowd)
        expect tab.count(css(".result")) == Int(timeline[now].ending() is not none)
      }
      else => {
        move = all_moves[rng.below(all_moves.size)]
        press_move(tab, move)
        if timeline[now].after(move) is some(next) {
          now += 1
          timeline.truncate(now)
          timeline.push(next)
        } else {
          has_bumped = timeline[now].ending() is none
        }
      }
    }

    if now != before { (has_asked, has_bumped) = (false, false) }
    news = status(tab)
    expect (news.contains("leads to Robin") or news.contains("no way to Robin")) == has_asked
    expect news.contains("You can’t push") == has_bumped

    expect moves_made(tab) == timeline[now].moves.map(words.move_name)
    expect tab.is_disabled("Undo") == (now == 0)
    expect tab.is_disabled("Redo") == (now == timeline.size - 1)
  }

  wait(1s)
  expect shows_crowd(tab, timeline[now].crowd)
}
