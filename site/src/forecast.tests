import test_tabs { css, wait }
import ./page_helpers { open_quiet_tab, play_moves }

with test_tabs

test "a player who is about to click the same step again is warned that it sweeps them out" {
  tab = open_quiet_tab("/?city=london")
  tab.click("Step down")
  wait(1s)
  expect tab.count(css(".for-player .exit")) == 1
  tab.click("Step down")
  wait(1s)
  expect tab.is_visible("Swept away!")
}

test "pointing at a blocked step doesn't hide the warning" {
  tab = open_quiet_tab("/?city=new_york")
  play_moves(tab, ".")
  tab.hover("Step left")
  expect tab.count(css(".for-player .exit")) == 1
}
