import test_tabs { BrowserTab, css }
import ./page_helpers { open_quiet_tab }

pub fn open_editor() -> BrowserTab {
  tab = open_quiet_tab("/")
  tab.click("Cities")
  tab.click("Make a crowd")
  tab
}

// Columns and rows count from 1.
pub fn spot(column: Int, row: Int) -> Text { css("#spot-{column}-{row}") }

// Presses each of these brushes, and then a spot.
pub fn dab(tab: BrowserTab, brushes: [Str], column: Int, row: Int) {
  for brush in brushes { tab.click(brush) }
  tab.click(spot(column, row))
}

// The verdict is found by its role, which is what has a screen reader say it.
pub fn verdict(tab: BrowserTab) -> Text { tab.texts(css(".verdict[role=status]")).join("") }

pub fn reason_shown(tab: BrowserTab) -> Text { tab.texts(css(".refused")).join("") }

pub const always_swept_out = "No way to Robin. One of you is always swept out."

pub const but_standing_wins = "But standing still wins, so it can’t be played."
