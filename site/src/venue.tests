import json
import test_tabs { css, open_tab, role, wait }
import ./page_helpers {
  current_count, go_on, has_notice, is_at, open_quiet_tab, play_moves, press_moves, shows_crowd,
  solved_cities, status, tally, win_by_hints, win_city,
}

with test_tabs

test "the whole tour can be won, one city after another" {
  set_time_limit(120s)
  tab = open_quiet_tab("/")
  for stop in City.all {
    expect tab.texts(css(".brief h2")) == [stop.title]
    win_city(tab, stop)
    expect tab.is_visible("Happy New Year!")
    if stop.next() is some(next) { go_on(tab, "On to {next.title}") }
  }

  go_on(tab, "To the after-party")
  expect tab.texts(css(".brief h2")) == ["After-party"]
  expect tally(tab) == "12 of 12 cities solved"

  // With nothing left to solve, the tour starts over.
  tab.visit("/")
  expect tab.texts(css(".brief h2")) == ["Auckland"]
}

test "a win counts once and outlasts a reload, and a loss doesn't count" {
  tab = open_tab("/")
  play_moves(tab, ">>v.......")
  tab.press("z")
  play_moves(tab, ".")
  tab.reload()
  expect tab.texts(css(".brief h2")) == ["Sydney"]
  play_moves(tab, "..........")
  expect tally(tab) == "1 of 12 cities solved"
  expect solved_cities(tab) == ["Auckland"]
}

test "being swept away solves no city" {
  (city, moves) = each(("new_york", ".."), ("paris", "..."))
  tab = open_quiet_tab("/?city={city}")
  play_moves(tab, moves)
  expect tab.is_visible("Swept away!")
  expect tally(tab) == "0 of 12 cities solved"
}

test "progress that was saved earlier is read, and the tour goes on from its first gap" {
  tab = open_tab("/")
  tab.store(:local, "progress", `{"solved":["auckland","sydney","shanghai"]}`)
  tab.reload()
  expect tab.texts(css(".brief h2")) == ["Tokyo"]
}

test "changing city in the middle of a surge starts afresh, and so does going Back" {
  tab = open_tab("/")
  press_moves(tab, ">>")
  tab.click("Cities")
  tab.click("Tokyo")
  expect is_at(tab, "You", 1, 4) and tab.is_disabled("Undo")
  wait(1s)
  expect is_at(tab, "You", 1, 4) and status(tab) == "Your move. On 10, the twos and fives surge."
  tab.back()
  expect is_at(tab, "You", 1, 2) and tab.is_disabled("Redo")
}

test "the keys don't play while the clock is open" {
  tab = open_tab("/")
  tab.click("Cities")
  tab.press("right")
  tab.press("escape")
  expect is_at(tab, "You", 1, 2)
  play_moves(tab, ">.")
  expect current_count(tab) == 8 and tab.count(css("dialog")) == 0
}

test "a mistyped address and damaged progress lead to the start of the tour" {
  tab = open_tab(
    each("/?city=atlantis", "/?party=busy", "/?party=busy&crowd=-1", "/?party=x&crowd=1")
  )
  tab.store(:local, "progress", "nonsense")
  tab.reload()
  expect tab.texts(css(".brief h2")) == ["Auckland"]
}

test "a win that couldn't be saved is saved with the next one" {
  tab = open_quiet_tab("/")
  tab.set_storage_full(true)
  play_moves(tab, ">>v.......")
  expect tab.stored(:local, "progress") is none
  tab.set_storage_full(false)
  go_on(tab, "On to Sydney")
  play_moves(tab, ">><^>...>.")
  tab.reload()
  expect solved_cities(tab) == ["Auckland", "Sydney"]
}

test "wins in two tabs are both kept" {
  one = open_tab("/?city=auckland")
  other = open_tab("/?city=sydney")
  press_moves(one, ">>v......")
  press_moves(other, ">><^>...>.")
  play_moves(one, ".")
  expect solved_cities(other) == ["Auckland", "Sydney"]
}

test "an after-party can be shared by its address, and winning it solves no city" {
  tab = open_tab("/")
  tab.click("Cities")
  tab.click("Busy")
  hats = tab.texts(css(".hat-number"))
  expect hats.size == 22 and tab.count(css(".stone")) == 48
  expect open_tab(tab.address(), browser: "phone").texts(css(".hat-number")) == hats

  win_by_hints(tab)
  go_on(tab, "Another crowd")
  expect tab.texts(css(".hat-number")) != hats and tab.texts(css(".count")) == ["10"]
  expect tab.count(css(".stone")) == 48
  expect tally(tab) == "0 of 12 cities solved"
}

test "each city on the clock opens that city's crowd" {
  tab = open_tab("/")
  for city in City.all {
    tab.click("Cities")
    tab.click(city.title)
    expect shows_crowd(tab, tour.puzzle_in(city).crowd)
  }
}

test "the clock's hour hand points at the city that's being played" {
  tab = open_tab("/?city=tokyo")
  tab.click("Cities")
  expect tab.attribute(css(".hand.short"), "transform") == "rotate(90)"
}

test "a broken address opens the tour, and says so until a move is made" {
  tab = open_quiet_tab(
    each(
      "/?party=packed&crowd=23.",
      "/?party=packed&crowd=",
      "/?party=packed&crowd=4294967296",
      "/?party=busy",
      "/?crowd=23",
      "/?city=atlantis",
    )
  )
  expect tab.texts(css(".brief h2")) == ["Auckland"] and has_notice(tab)
  play_moves(tab, "<")
  tab.press("h")
  wait(1m)
  expect has_notice(tab)
  play_moves(tab, ">")
  expect not has_notice(tab)
  tab.press("z")
  expect not has_notice(tab)
}

test "other parameters are ignored" {
  expect not has_notice(open_tab(each("/", "/?utm_source=x")))
  tab = open_tab("/?party=packed&crowd=23&utm_source=x")
  expect tab.texts(css(".place")) == ["Packed · Crowd 23"] and not has_notice(tab)
}

// What an address may have for each parameter, and what the page then calls the place.
const cities: List<(Text, Text?)> = [
  ("", none),
  ("city=rio", "10 of 12 · Praça Mauá"),
  ("city=Rio", none),
  ("city=rio.", none),
  ("city", none),
]

const turnouts: List<(Text, Text?)> = [
  ("", none), ("party=lively", "Lively"), ("party=live", none), ("party=", none),
]

const numbers: List<(Text, Text?)> = [
  ("", none), ("crowd=0", "0"), ("crowd=4294967295", "4294967295"), ("crowd=4294967296", none),
  ("crowd=99999999999999999999", none), ("crowd=-1", none), ("crowd=2.5", none),
  ("crowd=%ff%", none), ("crowd", none),
]

test "every address opens the crowd that it names, or says that it couldn't" {
  set_time_limit(120s)
  (city, place) = each(cities)
  tab = open_tab("/")
  tab.store(:local, "progress", `{"solved":["auckland"]}`)
  for (party, turnout) in turnouts {
    for (crowd, number) in numbers {
      parts = [crowd, city, party].filter(part => not part.is_empty())
      tab.visit("/?{(parts + ["from=chat"]).join("&")}")
      named: Text? = if not city.is_empty() {
        place
      } else if turnout is some(title) and number is some(digits) {
        "{title} · Crowd {digits}"
      } else {
        none
      }

      expect tab.texts(css(".place")) == [named else "2 of 12 · Circular Quay"]
      expect has_notice(tab) == (named is none and not parts.is_empty())
    }
  }
}

test "the notice goes when a crowd is opened, and Back to the broken address says it again" {
  tab = open_quiet_tab("/?crowd=23")
  play_moves(tab, each("", "."))
  tab.click("Cities")
  tab.click(each("Auckland", "Tokyo", "Lively"))
  expect not has_notice(tab)
  play_moves(tab, ".")
  tab.back()
  expect has_notice(tab)
}

test "a saved name that the page doesn't know isn't counted, and stays saved" {
  tab = open_quiet_tab("/")
  tab.store(:local, "progress", `{"solved":["auckland","lima","sydney"]}`)
  tab.reload()
  expect tab.texts(css(".brief h2")) == ["Tokyo"] and tally(tab) == "2 of 12 cities solved"
  win_city(tab, :tokyo)
  tab.reload()
  expect tab.texts(css(".brief h2")) == ["Shanghai"] and tally(tab) == "3 of 12 cities solved"
  expect tab.stored(:local, "progress") == `{"solved":["auckland","lima","sydney","tokyo"]}`
}

test "progress that can't be read at all starts afresh" {
  tab = open_quiet_tab("/")
  tab.store(:local, "progress", each("nonsense", `{"solved":["sydney"`, `{"solved":"sydney"}`))
  tab.reload()
  expect tally(tab) == "0 of 12 cities solved"
  win_city(tab, :auckland)
  expect tab.stored(:local, "progress") == `{"solved":["auckland"]}`
}

type SavedName = known(City) | shouted(City) | other(Text)
type SavedNames = List<SavedName> where it.size <= 16

fn progress_text(names: [Text]) -> Text { "\{\"solved\":{json.encode(names)}\}" }

test "whatever names are saved, just the tour's are shown, and a win adds its own and removes none" (
  drawn: SavedNames,
  city: City,
  is_heard: Bool,
) {
  set_time_limit(120s)
  names: List<Text> = drawn.map(name => match name {
    :known(it) => Text(it.name)
    :shouted(it) => it.name.upper_ascii()
    :other(text) => text
  })

  // Another tab saves them, and this one may not have heard of that by the time that it wins.
  tab = open_quiet_tab("/?city={city.name}")
  tab.store(:local, "progress", progress_text(names), is_heard: is_heard)
  win_city(tab, city)
  kept = if names.has(city.name) { names } else { names + [Text(city.name)] }
  expect tab.stored(:local, "progress") == progress_text(kept)

  tab.visit("/")
  (won, unsolved) =
    (City.all.filter(it => kept.has(it.name)), City.all.filter(it => not kept.has(it.name)))
  expect tab.texts(css(".brief h2")) == [unsolved.first()?.title else "Auckland"]
  expect tally(tab) == "{won.size} of 12 cities solved"
  expect solved_cities(tab) == won.map(it => Text(it.title))
}

test "a win that waited for room in storage doesn't remove what another tab saved meanwhile" {
  tab = open_quiet_tab("/")
  tab.set_storage_full(true)
  win_city(tab, :auckland)
  tab.set_storage_full(false)
  tab.store(:local, "progress", `{"solved":["lima","rio"]}`, is_heard: each(true, false))
  go_on(tab, "On to Sydney")
  win_city(tab, :sydney)
  text = tab.stored(:local, "progress") else ""
  expect text.contains("lima") and text.contains("rio")
  expect text.contains("sydney") or tab.has_text(role(:alert), "couldn't be saved")
}
