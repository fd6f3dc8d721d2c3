import test_tabs { css, open_tab, wait }
import ./page_helpers {
  current_count, go_on, has_notice, is_at, open_quiet_tab, play_moves, press_moves, shows_crowd,
  status, tally, win_by_hints, win_city,
}
import ./skyline

with test_tabs

test "the whole tour can be won, one city after another" {
  set_time_limit(120s)
  tab = open_quiet_tab("/")
  for stop in City.all {
    expect tab.texts(css(".brief h2")) == [stop.title]
    win_city(tab, stop)
    expect tab.is_visible("Happy New Year!")
    if stop.next() is some(next) { go_on(tab, "On to {next.title}") }
  }

  go_on(tab, "To the after-party")
  expect tab.texts(css(".brief h2")) == ["After-party"]
  expect tally(tab) == "12 of 12 cities solved"

  // With nothing left to solve, the tour starts over.
  tab.visit("/")
  expect tab.texts(css(".brief h2")) == ["Auckland"]
}

test "changing city in the middle of a surge starts afresh, and so does going Back" {
  tab = open_tab("/")
  press_moves(tab, ">>")
  tab.click("Cities")
  tab.click("Tokyo")
  expect is_at(tab, "You", 1, 4) and tab.is_disabled("Undo")
  wait(1s)
  expect is_at(tab, "You", 1, 4) and status(tab) == "Your move. On 10, the twos and fives surge."
  tab.back()
  expect is_at(tab, "You", 1, 2) and tab.is_disabled("Redo")
}

test "a game goes on between two addresses of its city, but not through another city" {
  tab = open_quiet_tab("/")
  play_moves(tab, ">>")
  tab.click("Cities")
  tab.click("Auckland")
  expect tab.address() == "/?city=auckland" and current_count(tab) == 8
  tab.back()
  expect tab.address() == "/" and current_count(tab) == 8
  tab.click("Cities")
  tab.click("Sydney")
  tab.back()
  expect shows_crowd(tab, tour.puzzle_in(:auckland).crowd) and current_count(tab) == 10
}

test "a mistyped address and damaged progress lead to the start of the tour" {
  tab = open_tab(
    each("/?city=atlantis", "/?party=busy", "/?party=busy&crowd=-1", "/?party=x&crowd=1")
  )
  tab.store(:local, "progress", "nonsense")
  tab.reload()
  expect tab.texts(css(".brief h2")) == ["Auckland"]
}

test "an after-party can be shared by its address, and winning it solves no city" {
  tab = open_tab("/")
  tab.click("Cities")
  tab.click("Busy")
  hats = tab.texts(css(".hat-number"))
  expect hats.size == 22 and tab.count(css(".stone")) == 48
  expect open_tab(tab.address(), browser: "phone").texts(css(".hat-number")) == hats

  win_by_hints(tab)
  go_on(tab, "Another crowd")
  expect tab.texts(css(".hat-number")) != hats and tab.texts(css(".count")) == ["10"]
  expect tab.count(css(".stone")) == 48
  expect tally(tab) == "0 of 12 cities solved"
}

test "a broken address opens the tour, and says so until a move is made" {
  tab = open_quiet_tab(
    each(
      "/?party=packed&crowd=23.",
      "/?party=packed&crowd=",
      "/?party=packed&crowd=4294967296",
      "/?party=busy",
      "/?crowd=23",
      "/?city=atlantis",
    )
  )
  expect tab.texts(css(".brief h2")) == ["Auckland"] and has_notice(tab)
  play_moves(tab, "<")
  tab.press("h")
  wait(1m)
  expect has_notice(tab)
  play_moves(tab, ">")
  expect not has_notice(tab)
  tab.press("z")
  expect not has_notice(tab)
}

test "other parameters are ignored" {
  expect not has_notice(open_tab(each("/", "/?utm_source=x")))
  tab = open_tab("/?party=packed&crowd=23&utm_source=x")
  expect tab.texts(css(".place")) == ["Packed · Crowd 23"] and not has_notice(tab)
}

// What an address may have for each parameter, and what the page then calls the place.
const cities: List<(Text, Text?)> = [
  ("", none),
  ("city=rio", "10 of 12 · Praça Mauá"),
  ("city=Rio", none),
  ("city=rio.", none),
  ("city", none),
]

const turnouts: List<(Text, Text?)> = [
  ("", none), ("party=lively", "Lively"), ("party=live", none), ("party=", none),
]

const numbers: List<(Text, Text?)> = [
  ("", none), ("crowd=0", "0"), ("crowd=4294967295", "4294967295"), ("crowd=4294967296", none),
  ("crowd=99999999999999999999", none), ("crowd=-1", none), ("crowd=2.5", none),
  ("crowd=%ff%", none), ("crowd", none),
]

test "every address opens the crowd that it names, or says that it couldn't" {
  set_time_limit(120s)
  (city, place) = each(cities)
  tab = open_tab("/")
  tab.store(:local, "progress", `{"solved":["auckland"]}`)
  for (party, turnout) in turnouts {
    for (crowd, number) in numbers {
      parts = [crowd, city, party].filter(part => not part.is_empty())
      tab.visit("/?{(parts + ["from=chat"]).join("&")}")
      named: Text? = if not city.is_empty() {
        place
      } else if turnout is some(title) and number is some(digits) {
        "{title} · Crowd {digits}"
      } else {
        none
      }

      expect tab.texts(css(".place")) == [named else "2 of 12 · Circular Quay"]
      expect has_notice(tab) == (named is none and not parts.is_empty())
    }
  }
}

test "the notice goes when a crowd is opened, and Back to the broken address says it again" {
  tab = open_quiet_tab("/?crowd=23")
  play_moves(tab, each("", "."))
  tab.click("Cities")
  tab.click(each("Auckland", "Tokyo", "Lively"))
  expect not has_notice(tab)
  play_moves(tab, ".")
  tab.back()
  expect has_notice(tab)
}

test "an after-party borrows a landmark by its number, and a crowd of your own has New York's" {
  (query, city) = each(
    ("party=lively&crowd=14", City.tokyo),
    ("party=lively&crowd=12", City.auckland),
    ("editor", City.new_york),
    ("own=5x3-Peeee-eeeee-eeeeF", City.new_york),
  )
  tab = open_tab("/?{query}")
  expect tab.attribute(css(".landmark"), "d") == Text(skyline.landmark(city))
}
