import test_tabs { css, open_tab }
import ./book { Book }
import ./helpers { spell }
import ./playing { amount, drawn, play_short_game, pour, press_page, stock_up, text_of, wait_turns }

with test_tabs

test "the shelf has the printed pages, with their wood showing" {
  tab = open_tab("/")
  play_short_game(tab)
  expect [1, 2, 3].map(page => tab.count(css("#shelf-{page} .crisp"))) == [6, 9, 8]
  expect [1, 2, 3].map(page => tab.count(css("#shelf-{page} .rough"))) == [1, 2, 0]
  expect tab.count(css(".gap")) == 12
  expect drawn(tab, "#shelf-3 .place") == "boat gate gate boat rain boat eye boat"
}

test "each purchase shows its pieces' work and its profit" {
  tab = open_tab("/")
  play_short_game(tab)
  expect text_of(tab, "#purchase-2 text") == "2 | 2 | 2"
  expect drawn(tab, "#purchase-5 .piece") == "gate moon moon boat"
  expect text_of(tab, "#purchase-5 text") == "1 | 2 | 1 | 1"
  expect text_of(tab, ".trees b") == "+2 | +3 | −5 | −9 | −5 | −12"
  expect text_of(tab, ".earned small") == "Turn 1 | Turn 2"
  expect text_of(tab, "#earned")
    == "2 of 6 earned their metal, not counting carving saved. The circles count pages printed."
}

test "choosing a purchase lights up what it printed, until it's chosen again" {
  tab = open_tab("/")
  play_short_game(tab)
  tab.click(css("#purchase-5"))
  expect text_of(tab, "#story") == "Turn 5: 1 Gate, 2 Moon, 1 Boat. It cost 20 and earned 15."
  expect [1, 2, 3].map(page => tab.count(css("#shelf-{page} .lit"))) == [3, 2, 0]
  tab.click(css("#purchase-5"))
  expect tab.count(css(".lit")) == 0
}

test "a game of nothing but waiting ends with a bare shelf" {
  tab = open_tab("/")
  wait_turns(tab, 24)
  expect tab.count(css(".gap")) == 15 and text_of(tab, "#earned") == "You poured no bronze."
}

test "a bound book is all on the shelf, whose purchases add up to the purse" {
  tab = open_tab("/")
  stock_up(tab)
  for number in 1..=15 {
    if number % 4 == 0 { pour(tab, 1) }
    if text_of(tab, "#page-{number} button").starts_with("Carve") { press_page(tab, number) }
    press_page(tab, number)
  }

  for page in Book(1377).pages {
    expect spell(drawn(tab, "#shelf-{page.number} .place")) == page.symbols
  }

  profits = tab.texts(css(".trees b")).map(text => amount(text))
  [opening, pay, bronze, wood, bonus, closing] = tab.texts(css(".verdict dd"))
      .map(text => amount(text))
    else panic("the statement has six lines")
  expect profits.size == 9 and profits.sum() == pay + bronze
  expect pay == 3 * tab.count(css(".shelf .crisp")) and bonus == 20
  expect closing == opening + profits.sum() + wood + bonus
    and closing == amount(text_of(tab, "#purse"))
}
