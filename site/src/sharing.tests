import test_tabs { BrowserTab, css, open_tab }
import ./editor_helpers { but_standing_wins, dab, open_editor, verdict }
import ./helpers { crowd_of }
import ./page_helpers {
  current_count, is_at, open_quiet_tab, play_moves, shows_crowd, win_by_hints,
}

with test_tabs

// What has been copied, without the site's name, which has to be there.
fn copied_path(tab: BrowserTab) -> Text {
  address = tab.copied() else panic("nothing has been copied")
  after_scheme = address.cut_text("://").1 else panic("{address} isn't a whole address")
  "/{after_scheme.cut('/').1 else ""}"
}

test "the editor copies the draft's address, and says so until the draft changes" {
  tab = open_editor()
  expect not tab.is_visible("Link copied.")
  tab.click("Copy link")
  expect copied_path(tab) == "/?own=7x5-eeeeeee-eeeeeee-PeeeeeF-eeeeeee-eeeeeee"
  expect tab.is_visible("Link copied.")
  dab(tab, ["Hat 10", "Facing left"], 6, 3)
  expect not tab.is_visible("Link copied.")
}

test "an earlier refusal doesn't hide that the link was copied, nor the other way round" {
  tab = open_editor()
  dab(tab, ["Eraser"], 1, 3)
  tab.click("Copy link")
  expect tab.texts(css(".remark")) == ["Link copied."]
  dab(tab, [], 1, 3)
  expect tab.texts(css(".remark")) == ["You and Robin can’t be erased."]
}

test "the link opens what was drawn, in anybody's browser" {
  tab = open_quiet_tab("/")
  for button in ["Edit this crowd", "Remove a column", "Remove a column", "Copy link"] {
    tab.click(button)
  }

  expect copied_path(tab) == "/?own=5x5-eee2d8l-Pee2ue-2reeee-4re6l2dF-4ree2u2l"
  friend = open_tab(copied_path(tab), browser: "phone")
  expect shows_crowd(
    friend,
    crowd_of(". . . 2v 8< / P . . 2^ . / 2> . . . . / 4> . 6< 2v F / 4> . . 2^ 2<"),
  )
  expect friend.texts(css(".place")) == ["4,859 ways to win."]
}

test "Play and Copy link can be pressed only while there's a way to win" {
  tab = open_editor()
  tab.store(:local, "draft", each(`"5x3-eeeee-Pee10rF-eeeee"`, `"5x3-ee1r1le-Pe1r1lF-ee1r1le"`))
  expect tab.is_disabled("Play") and tab.is_disabled("Copy link")
  dab(tab, ["Eraser"], 4, 2)
  dab(tab, [], 3, 2)
  expect tab.is_enabled("Play") and tab.is_enabled("Copy link")
}

test "a draft that standing still wins is judged and kept, but can't be played or shared" {
  (own, ways, column) = each(("PeeF5l", "79,880", 5), ("10rPeFe", "51,650", 1))
  tab = open_editor()
  tab.store(:local, "draft", "\"5x3-eeeee-{own}-eeeee\"")
  tab.reload()
  expect verdict(tab) == "{ways} ways to win. {but_standing_wins}"
  expect tab.is_disabled("Play") and tab.is_disabled("Copy link")
  dab(tab, ["Eraser"], column, 2)
  expect verdict(tab).ends_with("to win.")
    and tab.is_enabled("Play")
    and tab.is_enabled("Copy link")
  tab.click("Undo")
  expect tab.is_disabled("Play") and tab.is_disabled("Copy link")
}

test "a newly drawn crowd that standing still wins can't be played or shared" {
  tab = open_editor()
  dab(tab, ["You"], 1, 2)
  dab(tab, ["Robin"], 6, 2)
  for noun in ["row", "row", "column", "column"] { tab.click("Remove a {noun}") }
  dab(tab, ["Hat 5", "Facing left"], 5, 2)
  expect tab.stored(:local, "draft") == "\"5x3-eeeee-PeeF5l-eeeee\""
  expect verdict(tab) == "79,880 ways to win. {but_standing_wins}"
  expect tab.is_disabled("Play") and tab.is_disabled("Copy link")
}

test "Play goes to the crowd's address, and Back to the editor as it was left" {
  tab = open_quiet_tab("/?city=san_francisco")
  tab.click("Edit this crowd")
  expect verdict(tab) == "1 way to win."
  dab(tab, ["Eraser"], 2, 5)
  expect verdict(tab) == "No way to Robin. At best you end 3 steps short."
  tab.click("Undo")
  dab(tab, [], 1, 4)
  expect verdict(tab) == "2 ways to win."
  tab.click("Copy link")
  drawn = tab.screen().replace("Link copied.", "Pick a brush, and then spots.")

  tab.click("Play")
  expect tab.address() == copied_path(tab) and not tab.is_visible("Link copied.")
  win_by_hints(tab)
  expect tab.is_visible("Happy New Year!")
  tab.back()
  expect tab.screen() == drawn
  tab.click("Play")
  expect current_count(tab) == 10
  tab.back()
  tab.click("Undo")
  expect is_at(tab, "Hat 10 facing right", 1, 4) and verdict(tab) == "1 way to win."
}

fn open_editor_with_a_five_behind_robin() -> BrowserTab {
  tab = open_editor()
  dab(tab, ["Robin"], 6, 3)
  expect verdict(tab) == "71,827 ways to win."
  dab(tab, ["Hat 5", "Facing left"], 7, 3)
  tab
}

test "a crowd that shoves Robin toward you is judged, shared, saved and played" {
  tab = open_editor_with_a_five_behind_robin()
  tab.click("Copy link")
  expect copied_path(tab) == "/?own=7x5-eeeeeee-eeeeeee-PeeeeF5l-eeeeeee-eeeeeee"
  expect verdict(tab) == "263,544 ways to win."
  tab.reload()
  bare = ". . . . . . ."
  expect shows_crowd(tab, crowd_of("{bare} / {bare} / P . . . . F 5< / {bare} / {bare}"))

  // The ring is on column 5, row 3.
  tab.click("Play")
  ring = css(".for-friend circle")
  expect tab.attribute(ring, "cx") == "400" and tab.attribute(ring, "cy") == "200"
  play_moves(tab, ">>........")
  expect tab.is_visible("Happy New Year!") and is_at(tab, "You", 3, 3) and is_at(tab, "Robin", 4, 3)
}

test "a draft's verdict and link follow a column that comes or goes just left of Robin's" {
  tab = open_editor_with_a_five_behind_robin()
  dab(tab, ["Hat 4", "Facing down"], 5, 1)
  dab(tab, ["Hat 7", "Facing up"], 6, 5)
  for button in ["Add a column", "Copy link"] { tab.click(button) }
  expect verdict(tab) == "98,911 ways to win."
  expect copied_path(tab) == "/?own=8x5-eeee4deee-eeeeeeee-PeeeeeF5l-eeeeeeee-eeeeee7ue"
  for button in ["Undo", "Remove a column", "Copy link"] { tab.click(button) }
  expect verdict(tab) == "307,038 ways to win."
  expect copied_path(tab) == "/?own=6x5-eeeeee-eeeeee-PeeeF5l-eeeeee-eeee7ue"
}

test "a party copies its own address, whatever has been played or drawn" {
  address = each("/?party=busy&crowd=7", "/?own=5x3-eee3de-PeeeF-10reeee")
  tab = open_quiet_tab("{address}&from=chat#top")
  play_moves(tab, ".")
  tab.click("Copy link")
  expect copied_path(tab) == address and tab.is_visible("Link copied.")
  expect current_count(tab) == 9 and tab.stored(:local, "draft") is none
  tab.click("Cities")
  tab.click("Rio")
  expect not tab.is_visible("Link copied.") and not tab.is_visible("Copy link")
}
