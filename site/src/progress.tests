import test_tabs { css, open_tab, role }
import ./page_helpers {
  go_on, open_quiet_tab, play_moves, press_moves, solved_cities, tally, win_city,
}

test "each city is saved under the name that it always has been" {
  city = each(City.all)
  text = "\{\"solved\":[\"{city.name}\"]\}"
  var progress = Progress()
  progress.add_win(city)
  expect json.encode(progress) == text
  expect City.all.filter(it => json.try_decode<Progress>(text)?.has(it) == true) == [city]
}

test "any name is written back as it was read" (name: Text) {
  for text in [name, "lima", "unknown", ""].map(it => "\{\"solved\":[{json.quote(it)}]\}") {
    expect json.try_decode<Progress>(text) is some(progress) and json.encode(progress) == text
  }
}

test "a win counts once and outlasts a reload, and a loss doesn't count" with test_tabs {
  tab = open_tab("/")
  play_moves(tab, ">>v.......")
  tab.press("z")
  play_moves(tab, ".")
  tab.reload()
  expect tab.texts(css(".brief h2")) == ["Sydney"]
  play_moves(tab, "..........")
  expect tally(tab) == "1 of 12 cities solved"
  expect solved_cities(tab) == ["Auckland"]
}

test "being swept away solves no city" with test_tabs {
  (city, moves) = each(("new_york", ".."), ("paris", "..."))
  tab = open_quiet_tab("/?city={city}")
  play_moves(tab, moves)
  expect tab.is_visible("Swept away!")
  expect tally(tab) == "0 of 12 cities solved"
}

test "progress that was saved earlier is read, and the tour goes on from its first gap"
    with test_tabs {
  tab = open_tab("/")
  tab.store(:local, "progress", `{"solved":["auckland","sydney","shanghai"]}`)
  tab.reload()
  expect tab.texts(css(".brief h2")) == ["Tokyo"]
}

test "a win that couldn't be saved is saved with the next one" with test_tabs {
  tab = open_quiet_tab("/")
  tab.set_storage_full(true)
  play_moves(tab, ">>v.......")
  expect tab.stored(:local, "progress") is none
  tab.set_storage_full(false)
  go_on(tab, "On to Sydney")
  play_moves(tab, ">><^>...>.")
  tab.reload()
  expect solved_cities(tab) == ["Auckland", "Sydney"]
}

test "wins in two tabs are both kept" with test_tabs {
  one = open_tab("/?city=auckland")
  other = open_tab("/?city=sydney")
  press_moves(one, ">>v......")
  press_moves(other, ">><^>...>.")
  play_moves(one, ".")
  expect solved_cities(other) == ["Auckland", "Sydney"]
}

test "a saved name that the page doesn't know isn't counted, and stays saved" with test_tabs {
  tab = open_quiet_tab("/")
  tab.store(:local, "progress", `{"solved":["auckland","lima","sydney"]}`)
  tab.reload()
  expect tab.texts(css(".brief h2")) == ["Tokyo"] and tally(tab) == "2 of 12 cities solved"
  win_city(tab, :tokyo)
  tab.reload()
  expect tab.texts(css(".brief h2")) == ["Shanghai"] and tally(tab) == "3 of 12 cities solved"
  expect tab.stored(:local, "progress") == `{"solved":["auckland","lima","sydney","tokyo"]}`
}

test "progress that can't be read at all starts afresh" with test_tabs {
  tab = open_quiet_tab("/")
  tab.store(:local, "progress", each("nonsense", `{"solved":["sydney"`, `{"solved":"sydney"}`))
  tab.reload()
  expect tally(tab) == "0 of 12 cities solved"
  win_city(tab, :auckland)
  expect tab.stored(:local, "progress") == `{"solved":["auckland"]}`
}

type SavedName = known(City) | shouted(City) | other(Text)
type SavedNames = List<SavedName> where it.size <= 16

fn progress_text(names: [Text]) -> Text { "\{\"solved\":{json.encode(names)}\}" }

test "whatever names are saved, just the tour's are shown, and a win adds its own and removes none" (
  drawn: SavedNames,
  city: City,
  is_heard: Bool,
) with test_tabs {
  set_time_limit(120s)
  names: List<Text> = drawn.map(name => match name {
    :known(it) => Text(it.name)
    :shouted(it) => it.name.upper_ascii()
    :other(text) => text
  })

  // Another tab saves them, and this one may not have heard of that by the time that it wins.
  tab = open_quiet_tab("/?city={city.name}")
  tab.store(:local, "progress", progress_text(names), is_heard: is_heard)
  win_city(tab, city)
  kept = if names.has(city.name) { names } else { names + [Text(city.name)] }
  expect tab.stored(:local, "progress") == progress_text(kept)

  tab.visit("/")
  (won, unsolved) =
    (City.all.filter(it => kept.has(it.name)), City.all.filter(it => not kept.has(it.name)))
  expect tab.texts(css(".brief h2")) == [unsolved.first()?.title else "Auckland"]
  expect tally(tab) == "{won.size} of 12 cities solved"
  expect solved_cities(tab) == won.map(it => Text(it.title))
}

test "a win that waited for room in storage doesn't remove what another tab saved meanwhile"
    with test_tabs {
  tab = open_quiet_tab("/")
  tab.set_storage_full(true)
  win_city(tab, :auckland)
  tab.set_storage_full(false)
  tab.store(:local, "progress", `{"solved":["lima","rio"]}`, is_heard: each(true, false))
  go_on(tab, "On to Sydney")
  win_city(tab, :sydney)
  text = tab.stored(:local, "progress") else ""
  expect text.contains("lima") and text.contains("rio")
  expect text.contains("sydney") or tab.has_text(role(:alert), "couldn't be saved")
}
