import test_tabs { BrowserTab, css, open_tab }
import ./book { Book, BookNumber, Page }
import ./helpers {
  careless_moves, game_with, hurry, page_of, play_all, purse_after_printing, spell, wait_until,
}
import ./journal { Journal }
import ./playing {
  amount, drawn, follow_advice, follow_advice_to_the_end, open_game, open_save, pour, press_page,
  print_page, stock_up, text_of, wait_turns,
}
import ./symbols { Symbol }

test "she names the last symbol to be seen, and says when there are none" {
  var pages: List<Page> = [page_of("gate river moon peak rain field crane eye pine knot boat")]
  expect reading(Forecast(pages)).ends_with("I leave 2.9% for Bell, which hasn't appeared.")
  pages.push(page_of("bell"))
  expect reading(Forecast(pages)).ends_with("All twelve kinds have appeared.")
}

test "her estimate starts from the sample, and follows the pages that arrive" with test_tabs {
  tab = open_tab("/")

  // There are 25 sightings and twelve halves, so Gate gets 4.5 in 31, and Knot 0.5 in 31, of the
  // 125 symbols that she expects.
  expect text_of(tab, "#case-gate .demand, #case-knot .demand")
    == "seen 4× 18 to come | not seen 2 to come"
  expect tab.attribute(css("#case-gate .bar rect"), "width") == "60.0"  // Rain has 7.5.
  expect text_of(tab, "#reading")
    == "I've counted 25 symbols on 3 pages. I leave 6.5% for the 4 kinds that haven't appeared."

  // The first three pages bring 26 more, of which 7 are Gates and one is a Knot.
  stock_up(tab)
  expect text_of(tab, "#case-gate .demand, #case-knot .demand")
    == "seen 11× 21 to come | seen 1× 3 to come"
}

test "all through a game, she has counted just what has been drawn on the desk" with test_tabs {
  set_time_limit(120s)
  tab = open_tab("/")
  tab.click("Ask her advice")
  var titles = Set<Text>(), shown = List<Symbol>()
  while tab.count(css(".verdict")) == 0 {
    for at, title in tab.texts(css(".desk li b")) {
      if titles.has(title) { continue }
      titles.add(title)
      shown += spell(drawn(tab, ".desk li:nth-child({at + 1}) .place"))
    }

    expect text_of(tab, "#reading")
      .starts_with("I've counted {shown.size} symbols on {titles.size} pages.")
    turn = amount(text_of(tab, "#turn").words().list()[1])
    pages = min(3 + 15 - titles.size, 24 - turn)
    for symbol in Symbol.all {
      count = shown.count(other => other == symbol)
      sightings = if count == 0 { "not seen" } else { "seen {count}×" }
      share = (F64(count) + 0.5) / F64(shown.size + 6)
      figure = (share * F64(pages) * F64(shown.size) / F64(titles.size) + 1e-9).round().to_fixed(0)
      words = if pages == 0 { "none" } else if figure == "0" { "almost none" } else { figure }
      expect text_of(tab, "#case-{symbol.name} .demand") == "{sightings} {words} to come"
    }

    follow_advice(tab)
  }

  expect titles.size == 3 + 15
}

test "she tags the molds only when she's asked, and until one is poured" with test_tabs {
  tab = open_tab("/")
  expect tab.count(css(".tag")) == 0
  tab.click("Ask her advice")
  expect text_of(tab, ".tag") == "+26 | +32 | +42 | +65"
  expect tab.count(css(".best")) == 1 and tab.count(css("#mold-4 .best")) == 1
  expect text_of(tab, "#advice")
    == "I'd pour 1 Rain, 4 Boat. My tags show the profit I expect, counting carving saved."

  stock_up(tab)
  pour(tab, 4)
  expect tab.count(css(".tag")) == 0 and text_of(tab, "#advice") == "I'd print page 1."
}

test "of two molds with the best tag, she chooses the first" with test_tabs {
  tab = open_game(Journal { book: 40 })
  tab.click("Ask her advice")
  expect text_of(tab, ".tag") == "+20 | +37 | +41 | +41"
  expect tab.count(css(".best")) == 1 and tab.count(css("#mold-3 .best")) == 1
  expect text_of(tab, "#advice").starts_with("I'd pour 2 Moon, 2 Eye.")
}

test "her advice stays on for a new book, and is off after a reload" with test_tabs {
  tab = open_tab("/")
  tab.click("Ask her advice")
  tab.click("New book")
  tab.type(css("dialog [inputmode]"), "1377")
  tab.click("Commission")
  tab.click("Start")
  expect tab.is_checked("Ask her advice") and text_of(tab, ".tag") == "+45 | +55 | +72 | +112"
  tab.reload()
  expect text_of(tab, "#book") == "Book 1377 · Commission"
  expect not tab.is_checked("Ask her advice") and tab.count(css(".tag")) == 0
}

test "on turn 24 she leaves a last page whose wood costs more than the bonus" with test_tabs {
  tab = open_game(Journal { book: 6 })
  for (idle_turns, pages) in [
    (6, [1, 2, 3, 6, 7, 8, 4].list()),
    (1, [10, 11, 12].list()),
    (2, [9, 14, 15, 13].list()),
  ] {
    wait_turns(tab, idle_turns)
    for number in pages { print_page(tab, number) }
  }

  expect text_of(tab, "#turn, #purse, #page-5 button")
    == "Turn 24 of 24 | −54 | Carve 6 for −24 then +20"
  tab.click("Ask her advice")
  expect text_of(tab, "#advice") == "I'd spend nothing more, and wait a turn."
  follow_advice(tab)
  expect text_of(tab, ".verdict .total dd") == "−54"
}

test "in a book that can't be finished, she carves because it pays" with test_tabs {
  tab = open_tab("/")
  stock_up(tab)
  wait_turns(tab, 15)
  press_page(tab, 3)
  tab.click("Ask her advice")
  expect text_of(tab, "#turn, #advice")
    == "Turn 23 of 24 | It would pay for its wood, so I'd carve for page 1."
}

// Whether printing a page on every turn that has one binds the book.
fn binds_if_hurried(take game: Game) -> Bool {
  while not game.is_over() { hurry(edit game) }
  game.pages_left() == 0
}

fn binds_after_waiting(take game: Game) -> Bool { game.play(:wait) and binds_if_hurried(game) }

test "the reason that she gives is true, however the game has been played" (
  number: BookNumber,
  seed: u32,
) {
  kind = each(Kind.ordinary, Kind.commission)
  var game = Game(Book(number), kind)
  for move in careless_moves(Book(number), seed, kind) {
    if advisor.next_move(game) is :carve(page) {
      var after = copy game
      if kind == :commission and binds_after_waiting(game) {
        expect advice(game)
          == "It would gain nothing by waiting for type, so I'd carve for page {page}."
        while after.play(:wait) and not after.is_over() {
          expect purse_after_printing(after, page) <= purse_after_printing(game, page)
        }
      } else if binds_if_hurried(game) {
        expect advice(game) == "There's no turn to spare, so I'd carve for page {page}."
        expect after.play(:wait) and not binds_if_hurried(after)
      } else {
        expect advice(game) == "It would pay for its wood, so I'd carve for page {page}."
        play_all(edit after, [:carve(page), :print(page)])
        expect after.purse() >= game.purse()
      }
    }

    _ = game.play(move)
  }
}

test "she says that her tags count carving only while the book can be finished" {
  var game = game_with(List.filled(15, "moon"), turn: 10)
  expect advice(game)
    == "I'd pour 1 Moon. My tags show the profit I expect, counting carving saved."
  wait_until(edit game, 11)
  expect advice(game) == "I'd pour 1 Moon. My tags show the profit I expect."
}

test "in a commission, she says that her tags count seals and lateness too" {
  var game = game_with(List.filled(15, "moon"), turn: 10, kind: :commission)
  expect advice(game).ends_with("I expect, counting carving saved, seals and lateness.")
  wait_until(edit game, 11)
  expect advice(game).ends_with("I expect, counting seals and lateness.")
}

test "of two pages that are ready, she prints the one that uses no wood" with test_tabs {
  tab = open_tab("/")
  stock_up(tab)
  pour(tab, 1)
  press_page(tab, 1)
  tab.click("Ask her advice")
  expect text_of(tab, "#purse, #state-1, #state-3") == "41 | Page 1 Ready | Page 3 Ready"
  expect text_of(tab, "#advice") == "I'd print page 3."
}

// Turn 22 of the ordinary book 9695, with one page left.
fn open_last_page() -> BrowserTab {
  moves = [
    `{"cast":3},{"cast":2},{"cast":1},{"cast":3},{"cast":3},{"cast":3},{"print":2},{"cast":0}`,
    `{"print":3},{"cast":3},{"print":4},{"cast":3},{"print":6},{"cast":0},{"carve":7},{"print":5}`,
    `{"print":1},{"print":7},{"print":9},{"cast":1},{"print":8},{"carve":11},{"print":11}`,
    `{"print":10},{"print":12},{"print":14},{"print":15},"wait"`,
  ]
  tab = open_save(`{"book":9695,"moves":[` + moves.join(",") + `]}`)
  tab.click("Ask her advice")
  tab
}

test "for a last page, she buys no type that's coming back anyway" with test_tabs {
  tab = open_last_page()
  expect text_of(tab, "#turn, #purse, #state-13")
    == "Turn 22 of 24 | 245 | Page 13 1 missing, 2 tied up"
  expect text_of(tab, ".tag") == "−10 | −15 | −10 | −18"
  expect text_of(tab, "#advice") == "I'd spend nothing more, and wait a turn."
  follow_advice_to_the_end(tab)
  expect text_of(tab, "#purse") == "288"
}

test "she holds a last page that's ready, if bronze is coming to replace its wood" with test_tabs {
  tab = open_last_page()
  pour(tab, 3)
  expect text_of(tab, "#state-13") == "Page 13 Ready" and tab.count(css("#page-13 .rough")) == 1
  expect text_of(tab, "#advice") == "I'd spend nothing more, and wait a turn."
  follow_advice_to_the_end(tab)
  expect text_of(tab, "#purse") == "278"
}
