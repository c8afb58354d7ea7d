// What the screen says as time runs out.
import test_tabs { css, open_tab }
import ./playing { follow_advice_until, pour, press_page, stock_up, text_of, wait_turns }

with test_tabs

test "turn 24 promises neither type nor molds" {
  tab = open_tab("/")
  follow_advice_until(tab, 24)
  expect text_of(tab, "#purse") == "261"
  expect text_of(tab, "#page-14 :is(p, button)") == "Page 14 2 missing | Carve 2 for −8 then +47"
  expect tab.count(css("#page-14 .lacking")) == 2 and tab.count(css("#page-14 .tied-up")) == 0
  expect text_of(tab, ".press li") == "Page 6 Not back in time | Page 15 Not back in time"
  expect text_of(tab, ".legend li") == "Bronze | Wood | 2Back in 2 turns | Missing"

  pour(tab, 1)
  expect text_of(tab, ".foundry header p") == "Poured. That was the last mold."
}

test "type that's back by turn 24 counts down, and the rest is missing" {
  tab = open_tab("/")
  stock_up(tab)
  wait_turns(tab, 14)
  for number in [3, 1, 1] { press_page(tab, number) }
  expect text_of(tab, "#turn") == "Turn 23 of 24"
  expect text_of(tab, ".desk li p")
    == "Page 2 4 missing, 4 tied up | Page 4 5 missing, 3 tied up | Page 5 3 missing, 5 tied up"
  expect text_of(tab, "#case-gate .away") == "1 | 1 | –"
  expect [2, 3].map(n => tab.name_of(css("#case-gate .away:nth-of-type({n})")))
    == ["back in 1 turn", "not back in time"]
  expect text_of(tab, ".press li") == "Page 1 Not back in time | Page 3 Back in 1 turn"

  wait_turns(tab, 1)
  expect text_of(tab, ".desk li p") == "Page 2 4 missing | Page 4 5 missing | Page 5 3 missing"
}
