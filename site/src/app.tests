import test_tabs { css, open_tab }
import ./playing { press_page, stock_up, text_of, wait_turns }

with test_tabs

test "the workshop and the ending both fit a phone" {
  set_time_limit(120s)
  tab = open_tab("/")
  tab.resize(360, 740)
  stock_up(tab)
  press_page(tab, 3)
  expect not tab.overflows_horizontally(css("html"))
  wait_turns(tab, 17)
  expect tab.is_visible("Your shelf") and not tab.overflows_horizontally(css("html"))
}

test "holding Enter makes one move" {
  tab = open_tab("/")
  tab.focus(css("#mold-1"))
  tab.key_down("enter")
  for _ in 1..=3 { tab.key_repeat("enter") }
  tab.key_up("enter")
  expect text_of(tab, "#turn") == "Turn 2 of 24"
  tab.press("enter")
  expect text_of(tab, "#turn") == "Turn 3 of 24"
}

test "clicking at random breaks nothing, early or late" {
  set_time_limit(120s)
  tab = open_tab("/")
  stock_up(tab)
  wait_turns(tab, each(0, 16, 18))
  tab.run_random_steps(60)
}
