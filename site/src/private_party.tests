import test_tabs { css, open_tab }
import ./helpers { crowd_of }
import ./page_helpers {
  current_count, has_notice, open_quiet_tab, play_moves, shows_crowd, tally, win_by_hints,
}
import ./tour

with test_tabs

const small = "5x3-eee3de-PeeeF-10reeee"
const auckland = "7x5-eee2d6re8l-Pee2u8ree-2reeeeee-4re6l2deeF-4ree2uee2l"

test "an address opens its own crowd, which says how many ways it has, and can be won" {
  tab = open_quiet_tab("/?own={small}")
  expect shows_crowd(tab, crowd_of(". . . 3v . / P . . . F / 10> . . . ."))
  expect tab.texts(css(".brief h2")) == ["Private party"] and not has_notice(tab)
  expect tab.texts(css(".place")) == ["41,463 ways to win."]
  play_moves(tab, ">>...>....")
  expect tab.is_visible("Happy New Year!")
}

test "a friend may be one step in, and stays there in the editor" {
  tab = open_tab("/?own=5x3-eeeee-ePeeF-eeeee")
  expect tab.texts(css(".brief h2")) == ["Private party"]
  expect tab.texts(css(".place")) == ["187,939 ways to win."]
  tab.click("Edit this crowd")
  expect tab.is_visible("Your crowd")
  expect shows_crowd(tab, crowd_of(". . . . . / . P . . F / . . . . ."))
}

test "a private party has a forecast and hints" {
  tab = open_quiet_tab("/?own={auckland}")
  play_moves(tab, ">>v.")
  expect tab.count(css(".for-player circle")) == 1
  tab.click("Restart")
  win_by_hints(tab)
  expect tab.is_visible("Happy New Year!")
}

test "winning a city's crowd at a private party doesn't solve the city, or start it part way" {
  tab = open_quiet_tab("/?own={auckland}")
  expect shows_crowd(tab, tour.puzzle_in(:auckland).crowd)
  play_moves(tab, ">>v.......")
  expect tab.is_visible("Happy New Year!") and tally(tab) == "0 of 12 cities solved"
  tab.click("Cities")
  tab.click("Auckland")
  expect current_count(tab) == 10 and tab.is_disabled("Undo")
}

test "a wrong spelling, or a crowd that can't be made or won, opens the tour with the notice" {
  own = each(
    "",
    "5x3-eee3de-PeeeF",
    "5x3-eee3de-PeeeF-10reeee.",
    "5x3-eee03de-PeeeF-eeeee",
    "5x3-eee11de-PeeeF-eeeee",
    "5x3-eeeee-eePeF-eeeee",
    "5x3-eeeee-PeFee-eeeee",
    "5x3-eeeee-eFePe-eeeee",
    "5x3-eeeee-PPeeF-eeeee",
    "5x3-eeeee-Pe2rFe-eeeee",
    "5x3-Peeee-PeeeF-eeeee",
    "4x3-eeee-PeeF-eeee",
    "5x3-eeeee-Pee10rF-eeeee",
    "5x3-ee1r1le-Pe1r1lF-ee1r1le",
    "%ff%",
  )
  tab = open_tab("/?own={own}")
  expect tab.texts(css(".brief h2")) == ["Auckland"] and has_notice(tab)
}

test "the address of a crowd that standing still wins opens the tour with the notice" {
  tab = open_tab("/?own=5x3-eeeee-{each("PeeF5l", "10rPeFe", "ePeF10l")}-eeeee")
  expect tab.texts(css(".brief h2")) == ["Auckland"] and has_notice(tab)
}

test "city alone decides if it's there, and otherwise own alone does" {
  (query, title, is_broken) = each(
    ("city=paris&own=5x3-eeeee-PeeeF-eeeee", "Paris", false),
    ("own=x&city=paris", "Paris", false),
    ("own={small}&city=atlantis", "Auckland", true),
    ("own=x&party=packed&crowd=23", "Auckland", true),
    ("party=packed&crowd=23&own={small}", "Private party", false),
    ("crowd=x&own={small}&from=chat", "Private party", false),
  )
  tab = open_tab("/?{query}")
  expect tab.texts(css(".brief h2")) == [title] and has_notice(tab) == is_broken
}
