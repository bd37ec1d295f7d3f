import test_tabs { css, open_tab }

with test_tabs

test "the first screen has six hens in a furnished yard" {
  tab = open_tab("/")
  expect tab.count(css(".yard-hen")) == 6 and tab.count(css(".fixture")) == 4
}
