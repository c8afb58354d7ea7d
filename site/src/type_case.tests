import test_tabs { css, open_tab }
import ./playing { drawn, press_page, stock_up, text_of, wait_turns }

with test_tabs

test "the case holds what was cast, starting with the sample's commonest symbols" {
  tab = open_tab("/")
  stock_up(tab)
  headings = tab.texts(css(".type-case h3"))
  expect headings[..4] == ["Rain 3 free", "Boat 6 free", "Gate 5 free", "Eye 2 free"]
  expect tab.count(css("#case-boat .bronze")) == 6 and tab.count(css(".type-case .block")) == 19
  expect drawn(tab, "#case-eye .pieces svg") == "eye eye"
}

test "type moves from the case through the press, and back" {
  tab = open_tab("/")
  stock_up(tab)
  expect text_of(tab, ".press li") == "Empty | Empty"

  // Page 3 takes four of the six Boats. Page 1 takes the other two, and a wooden Peak.
  for number in [3, 1, 1] { press_page(tab, number) }
  expect text_of(tab, ".press li") == "Page 1 Back in 2 turns | Page 3 Back in 1 turn"
  expect tab.count(css(".press .bronze")) == 14 and tab.count(css(".press .wood")) == 1
  expect drawn(tab, ".press li:first-child svg > g") == "boat peak eye moon boat moon gate"
  expect text_of(tab, "#case-boat :is(h3, .away)") == "Boat 0 free | 1 | 1 | 1 | 1 | 2 | 2"

  wait_turns(tab, 1)
  expect text_of(tab, ".press li") == "Empty | Page 1 Back in 1 turn"
  expect text_of(tab, "#case-boat :is(h3, .away)") == "Boat 4 free | 1 | 1"

  wait_turns(tab, 1)
  expect text_of(tab, "#case-boat :is(h3, .away)") == "Boat 6 free"
  expect tab.count(css("#case-peak .wood")) == 1 and tab.count(css(".press .block")) == 0
}
