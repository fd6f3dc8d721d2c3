import test_tabs { css, open_tab }
import ./page_helpers { current_count, is_at, play_moves, shows_crowd }

with test_tabs

test "each city on the clock opens that city's crowd" {
  tab = open_tab("/")
  for city in City.all {
    tab.click("Cities")
    tab.click(city.title)
    expect shows_crowd(tab, tour.puzzle_in(city).crowd)
  }
}

test "the clock's hour hand points at the city that's being played" {
  tab = open_tab("/?city=tokyo")
  tab.click("Cities")
  expect tab.attribute(css(".hand.short"), "transform") == "rotate(90)"
}

test "the keys don't play while the clock is open" {
  tab = open_tab("/")
  tab.click("Cities")
  tab.press("right")
  tab.press("escape")
  expect is_at(tab, "You", 1, 2)
  play_moves(tab, ">.")
  expect current_count(tab) == 8 and tab.count(css("dialog")) == 0
}
