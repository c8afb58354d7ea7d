import test_tabs { css, open_tab }
import ./book { Book }
import ./playing { open_game, play_short_game, text_of }
import ./saves { bound_book }

expect entries(Game(Book(1377))).is_empty()

test "the census counts the whole book, printed or not" with test_tabs {
  tab = open_tab("/")
  play_short_game(tab)
  expect tab.count(css(".census tbody tr")) == 12

  // The fifteen pages have 140 symbols, of which 43 are Gates and 5 are Knots.
  expect text_of(tab, ".census tbody tr:first-child td") == "Gate | 14.5% | 30.7% | 43 | 5 | 0"
  expect tab.texts(css(".census tbody tr", showing: "Knot")) == ["Knot 1.6% 3.6% 5 0 1"]
}

test "the census starts with the commonest symbol, and a heading sorts it" with test_tabs {
  tab = open_game(bound_book())
  expect text_of(tab, ".census tbody tr:first-child td") == "Gate | 14.5% | 30.7% | 43 | 11 | 1"
  tab.click("Bronze")
  expect text_of(tab, ".census tbody tr:first-child td") == "Crane | 1.6% | 1.4% | 2 | 0 | 1"
}
