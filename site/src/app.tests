import test_tabs { css, open_tab }

with test_tabs

test "the crowd is drawn, with the twos ready for ten" {
  tab = open_tab("/")
  expect tab.count(css(".stone")) == 35
  expect tab.texts(css(".ready .hat-number")) == ["2", "2", "2", "2", "2", "2"]
  expect tab.texts(css(".name")) == ["You", "Robin"]
}
