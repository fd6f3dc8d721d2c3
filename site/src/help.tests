import test_tabs { BrowserTab, css, open_tab, wait }

with test_tabs

fn shows(tab: BrowserTab, example: Int, label: Str) -> Bool {
  tab.count(css("figure:nth-child({example}) [aria-label='{label}']")) == 1
}

test "the examples do what their captions say" {
  tab = open_tab("/")
  tab.click("How to play")
  wait(1200ms)
  expect shows(tab, 2, "Robin, column 4, row 1") and tab.count(css("figure .leaving")) == 1
  expect shows(tab, 3, "You, column 2, row 1") and tab.count(css("figure .spark")) == 3
  expect shows(tab, 4, "Hat 5 facing up, column 3, row 2")
  wait(1100ms)
  expect shows(tab, 1, "Hat 5 facing down, column 4, row 2")
  expect shows(tab, 1, "Hat 3 facing right, column 2, row 2")
  expect shows(tab, 4, "Hat 5 facing up, column 3, row 1")
  tab.click("Close")
  expect tab.count(css("figure")) == 0
}
