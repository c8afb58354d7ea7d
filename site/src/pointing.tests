import test_tabs { css, open_tab }
import ./playing { pour, stock_up }

with test_tabs

test "pointing at a compartment lights its symbol on the pages" {
  tab = open_tab("/")
  tab.hover(css("#case-rain"))
  expect tab.count(css(".desk .lit")) == 7
  tab.hover(css("h1"))
  expect tab.count(css(".lit")) == 0
}

test "pointing at a mold shows where its pieces would go, until it's poured" {
  tab = open_tab("/")
  stock_up(tab)
  tab.hover(css("#mold-3"))
  expect tab.count(css(".preview")) == 4 and tab.count(css("#case-gate .preview")) == 2
  expect tab.count(css("#page-2 .lit")) == 5
  pour(tab, 3)
  expect tab.count(css(".preview")) == 0
}

test "a mold that has the focus shows where its pieces would go" {
  tab = open_tab("/")
  tab.focus(css("#mold-1"))
  expect tab.count(css("#case-gate .preview")) == 2
  tab.press("shift+tab")
  expect tab.count(css(".preview")) == 0
}
