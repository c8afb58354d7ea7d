import test_tabs { css, open_tab }
import ./playing { press_page, stock_up, text_of, wait_turns }

with test_tabs

test "the prompt counts the spare turns down" {
  tab = open_tab("/")
  expect text_of(tab, "#prompt").starts_with("Stock up for a book of 15 pages.")
  stock_up(tab)
  press_page(tab, 3)
  expect text_of(tab, "#prompt") == "14 pages to print in 17 turns, so you have 3 to spare."
  wait_turns(tab, 3)
  expect text_of(tab, "#prompt").starts_with("14 pages to print in 14 turns. Wait now,")
  wait_turns(tab, 1)
  expect text_of(tab, "#prompt").starts_with("14 pages to print in 13 turns. The book can't")
}

test "the rules open and close" {
  tab = open_tab("/")
  tab.click("How to play")
  expect text_of(tab, "dialog b") == "Pour | Carve | Print"
  tab.click("Back to work")
  expect tab.count(css("dialog")) == 0
}
