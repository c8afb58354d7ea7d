import test_tabs { css, open_tab }
import ./playing { drawn, pour, press_page, stock_up, text_of }

with test_tabs

test "a mold costs what it says, and a double click pours only one" {
  tab = open_tab("/")
  expect text_of(tab, ".price") == "Pour −10 | Pour −15 | Pour −20 | Pour −25"
  expect drawn(tab, "#mold-2 .piece") == "pine boat boat"
  tab.double_click("Pour 1 Pine, 2 Boat for 15 coins")
  expect text_of(tab, "#turn, #printed, #purse") == "Turn 2 of 24 | 0 of 15 | 135"
}

test "a mold with the missing Peak frees page 1, and is the only one that can be poured" {
  tab = open_tab("/")
  stock_up(tab)
  expect text_of(tab, ".desk li p") == "Page 1 1 missing | Page 2 2 missing | Page 3 Ready"
  expect [1, 2, 3, 4].map(mold => tab.count(css("#mold-{mold} .needed"))) == [0, 0, 1, 1]
  expect tab.count(css("#mold-3 .piece:nth-of-type(4) .needed")) == 1  // That's the Knot.
  expect text_of(tab, "#gaps-3") == "1 needed"

  pour(tab, 4)
  expect text_of(tab, "#purse, #mold-4 .price") == "30 | Poured" and tab.count(css(".needed")) == 0
  expect tab.count(css(".mold[aria-disabled=true]")) == 4
  tab.click("Print +21")
  expect text_of(tab, "#turn, #printed, #purse") == "Turn 8 of 24 | 1 of 15 | 51"
  expect tab.count(css(".track .past")) == 7 and tab.count(css(".track .printed")) == 1
  expect tab.count(css(".track .now:nth-child(8)")) == 1
}

test "with an empty purse nothing can be poured, and carving goes into debt" {
  tab = open_tab("/")
  for _ in 1..=6 { pour(tab, 4) }
  expect tab.is_visible("You can't afford any of these molds.")
  expect tab.count(css(".mold[aria-disabled=true]")) == 4
  press_page(tab, 1)
  expect text_of(tab, "#purse") == "−4"
}
