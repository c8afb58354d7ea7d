// What the screen says as time runs out.
import test_tabs { BrowserTab, css, open_tab }
import ./book { Book, BookNumber }
import ./game { Game }
import ./helpers { careless_moves }
import ./journal { Journal }
import ./playing {
  follow_advice_until, load, pour, press_page, print_page, stock_up, text_of, wait_turns,
}

with test_tabs

test "turn 24 promises neither type nor molds" {
  tab = open_tab("/")
  follow_advice_until(tab, 24)
  expect text_of(tab, "#purse") == "261"
  expect text_of(tab, "#page-14 :is(p, button)") == "Page 14 2 missing | Carve 2 for −8 then +47"
  expect tab.count(css("#page-14 .lacking")) == 2 and tab.count(css("#page-14 .tied-up")) == 0
  expect text_of(tab, ".press li") == "Page 6 Not back in time | Page 15 Not back in time"
  expect text_of(tab, ".legend li") == "Bronze | Wood | 2 Back in 2 turns | Missing"
  expect text_of(tab, "#advice")
    == "I'd pour 2 Gate. My tags show the profit I expect, counting carving saved."

  pour(tab, 1)
  expect text_of(tab, ".foundry header p") == "Poured. That was the last mold."
}

test "type that's back by turn 24 counts down, and the rest is missing" {
  tab = open_tab("/")
  stock_up(tab)
  wait_turns(tab, 14)
  for number in [3, 1] { print_page(tab, number) }
  expect text_of(tab, "#turn") == "Turn 23 of 24"
  expect text_of(tab, ".desk li p")
    == "Page 2 4 missing, 4 tied up | Page 4 5 missing, 3 tied up | Page 5 3 missing, 5 tied up"
  expect text_of(tab, "#case-gate .away") == "1 | 1 | –"
  expect [2, 3].map(n => tab.name_of(css("#case-gate .away:nth-of-type({n})")))
    == ["back in 1 turn", "not back in time"]
  expect text_of(tab, ".press li") == "Page 1 Not back in time | Page 3 Back in 1 turn"

  wait_turns(tab, 1)
  expect text_of(tab, ".desk li p") == "Page 2 4 missing | Page 4 5 missing | Page 5 3 missing"
}

test "the shelf says why a mold that was tagged +4 shows −4" {
  tab = open_tab("/")
  follow_advice_until(tab, 24)
  expect text_of(tab, "#mold-1 .best") == "+4"
  pour(tab, 1)
  press_page(tab, 14)
  expect text_of(tab, "#earned")
    == "9 of 13 earned their metal, not counting carving saved. The circles count pages printed."
  expect text_of(tab, "#purchase-24 b") == "−4"
}

// How many turns a player really waits for something, or none if the game ends first.
fn turns_until(take game: Game, has_come: fn(Game) -> Bool) -> Int? {
  start = game.shop.turn
  while not game.is_over() {
    if has_come(game) { return game.shop.turn - start }
    expect game.play(:wait)
  }

  none
}

fn expect_true_promises(tab: BrowserTab, game: Game) {
  for page in game.desk() {
    waits = List.filled_by(
      page.symbols.size,
      at => turns_until(game, later => later.shop.piece_for(page, at) is not none),
    )
    expect tab.count(css("#page-{page.number} .lacking")) == waits.count(wait => wait is none)
    expect tab.texts(css("#page-{page.number} .tied-up text"))
      == waits.filter_map(wait => wait).filter(turns => turns > 0).map(turns => "{turns}")
  }

  var countdowns = List<Text>()
  for id in 0..game.shop.pieces.size {
    wait = turns_until(game, later => later.shop.is_free(id))
    if wait != 0 { countdowns.push(wait.map(turns => "{turns}") else "–") }
  }

  expect tab.texts(css(".type-case .away")).sorted() == countdowns.sorted()

  for print in game.shop.prints.filter(it => game.shop.turn - it.turn <= 2) {
    state = match turns_until(game, later => later.shop.is_free(print.pieces[0])) {
      some(turns) => "Back in {turns.with_noun("turn", "turns")}"
      none => "Not back in time"
    }

    expect tab.texts(css(".press li")).has("Page {print.page.number} {state}")
  }

  if game.has_cast() {
    has_more = turns_until(game, later => not later.has_cast()) is not none
    expect text_of(tab, ".foundry header p")
      == if has_more {
        "Poured. New molds come next turn."
      } else {
        "Poured. That was the last mold."
      }
  }
}

test "from turn 21 on, the screen promises just what waiting would bring" {
  number: BookNumber = each(1..=20)
  tab = open_tab("/")
  var game = Game(Book(number)), journal = Journal { book: number }
  for move in careless_moves(Book(number), seed: u32(number - 1)) {
    if not game.play(move) { continue }
    journal.moves.push(move)
    if game.shop.turn < 21 or game.is_over() { continue }
    load(tab, journal)
    expect_true_promises(tab, game)
  }
}
