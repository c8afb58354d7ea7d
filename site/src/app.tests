import test_tabs { css, open_tab }
import ./playing { press_page, stock_up, text_of, wait_turns }

with test_tabs

test "the workshop and the ending both fit a phone" {
  set_time_limit(120s)
  tab = open_tab("/")
  tab.resize(360, 740)
  stock_up(tab)
  press_page(tab, 3)
  expect not tab.overflows_horizontally(css("html"))
  wait_turns(tab, 17)
  expect tab.is_visible("Your shelf") and not tab.overflows_horizontally(css("html"))
}
