import test_tabs { css, open_tab }
import ./page_helpers { current_count, is_at, moves_made, open_quiet_tab, play_moves, status }

with test_tabs

test "the countdown lists the moves that were made, and goes back to any of them" {
  tab = open_tab("/")
  play_moves(tab, ">>v.")
  expect moves_made(tab) == ["Step right", "Step right", "Step down", "Stand still"]
  expect current_count(tab) == 6
  tab.click("Go back to 9")
  expect current_count(tab) == 9 and is_at(tab, "You", 2, 2)
}

test "pointing at a later count lights up its revelers for as long as the pointer stays" {
  tab = open_tab("/")
  play_moves(tab, ".")
  tab.hover("On 4, the twos and fours surge.")
  expect tab.texts(css(".ready .hat-number")).sorted().join("") == "22222244"
  tab.hover("Undo")
  expect tab.count(css(".ready")) == 0
}

test "a move puts the light back on the revelers who go next" {
  tab = open_quiet_tab("/")
  tab.click("On 4, the twos and fours surge.")
  expect tab.count(css(".ready")) == 8
  play_moves(tab, ".")
  expect tab.count(css(".ready")) == 0
}

test "each count shows the hats in the crowd that divide it" {
  tab = open_tab("/?city=new_york")
  hats = List.filled_by(10, row => tab.texts(css("li:nth-child({row + 1}) .hat")).join(" "))
  expect hats == ["2 5 10", "3 9", "2 4 8", "7", "2 3 6", "5", "2 4", "3", "2", ""]
  expect status(tab) == "Your move. On 10, the twos, fives and tens surge."
}
