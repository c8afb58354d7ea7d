import test_tabs { css, open_tab }
import ./playing {
  amount, drawn, follow_advice_until, open_commission, pour, press_page, print_page, stock_up,
  text_of, wait_turns,
}

with test_tabs

test "the sample shows for six turns, and then the first three pages" {
  tab = open_tab("/")
  wait_turns(tab, 5)
  expect tab.texts(css(".desk li p")) == ["Sample 1", "Sample 2", "Sample 3"]
  wait_turns(tab, 1)
  expect tab.texts(css(".desk li p"))
    == ["Page 1 7 missing", "Page 2 11 missing", "Page 3 8 missing"]
}

test "a page is drawn with its own symbols, in order" {
  tab = open_tab("/")
  wait_turns(tab, 6)
  expect drawn(tab, "#page-1 .place") == "boat peak eye moon boat moon gate"
  places =
    [1, 4, 5].map(n => tab.attribute(css("#page-1 .place:nth-of-type({n})"), "transform") else "")
  expect places == ["translate(112 16)", "translate(112 148)", "translate(64 16)"]
}

test "each page says what it would cost and pay" {
  tab = open_tab("/")
  stock_up(tab)
  expect tab.texts(css(".desk li button"))
    == ["Carve 1 for −4 then +18", "Carve 2 for −8 then +27", "Print +24"]
}

test "a page is carved and printed, and its type counts down until it's back" {
  tab = open_tab("/")
  wait_turns(tab, 6)
  tab.click("Carve 7 for −28 then +0")
  expect tab.count(css("#page-1 .rough")) == 7
  tab.click("Print +0")
  expect tab.texts(css(".desk li b")) == ["Page 2", "Page 3", "Page 4"]

  // Page 3 shares two Boats, a Gate and an Eye with page 1.
  expect tab.texts(css("#page-3 p")) == ["Page 3 4 missing, 4 tied up"]
  expect tab.texts(css("#page-3 .tied-up text")) == ["2", "2", "2", "2"]
  wait_turns(tab, 1)
  expect tab.texts(css("#page-3 .tied-up text")) == ["1", "1", "1", "1"]
  wait_turns(tab, 1)
  expect tab.count(css("#page-3 .rough")) == 4 and tab.count(css("#page-3 .lacking")) == 4
}

test "a double click carves, and doesn't go on to print" {
  tab = open_tab("/")
  wait_turns(tab, 6)
  tab.double_click(css("#page-1 button"))
  expect tab.texts(css("#page-1 p")) == ["Page 1 Ready"]
  press_page(tab, 1)
  expect tab.count(css("#page-1")) == 0
}

test "the last page's button includes the bonus" {
  tab = open_tab("/")
  wait_turns(tab, 6)
  for number in 1..=14 { print_page(tab, number) }

  // This shop has only wood, so the bonus is all that the page pays.
  expect text_of(tab, "#page-15 button").ends_with(" +20")
}

test "the last page's Print button quotes what pressing it pays" {
  tab = open_tab("/")
  follow_advice_until(tab, 24)
  pour(tab, 1)
  expect text_of(tab, "#purse") == "251" and text_of(tab, "#page-14 button") == "Print +53"
  press_page(tab, 14)
  expect text_of(tab, "#purse") == "304"
}

test "all through a book, the purse moves by just what a page's button quotes" {
  tab = if each(true, false) { open_tab("/") } else { open_commission() }
  stock_up(tab)
  for number in 1..=15 {
    button = "#page-{number} button"
    carving = text_of(tab, button)
    before = amount(text_of(tab, "#purse"))
    if carving.starts_with("Carve") { press_page(tab, number) }
    printing = text_of(tab, button)
    carved = amount(text_of(tab, "#purse"))
    press_page(tab, number)

    (cost, pay) = (before - carved, amount(text_of(tab, "#purse")) - carved)
    expect printing == "Print +{pay}"
    expect carving == if cost == 0 { printing } else { "Carve {cost / 4} for −{cost} then +{pay}" }
  }
}
