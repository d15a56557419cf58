import test_tabs { css, open_tab }

with test_tabs

test "the page draws the cards of a deal on eight tracks" {
  tab = open_tab("/")
  expect tab.count(css(".stall")) == 8 and tab.count(css(".stall .piece")) == 20
}
