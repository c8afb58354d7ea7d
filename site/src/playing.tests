// Steps for the page tests. They play book 1377, which begins like this.
//
//   Sample 1  eye rain boat rain river rain rain boat
//   Sample 2  bell eye rain boat moon boat rain eye gate
//   Sample 3  moon boat gate boat gate peak gate rain
//   Page 1    boat peak eye moon boat moon gate
//   Page 2    gate boat rain bell eye knot moon eye gate gate gate
//   Page 3    boat gate gate boat rain boat eye boat
//   Page 4    moon gate boat field moon gate rain moon gate knot rain rain
import json
import test_tabs { BrowserTab, css, open_tab }
import ./advisor
import ./book { Book, BookNumber }
import ./game { Game, Move }
import ./glyphs { strokes }
import ./journal { Journal }
import ./symbols { Symbol }
import ./terms { Kind }

// Shows a game as if another tab had just saved it.
pub fn load(tab: BrowserTab, journal: Journal) {
  tab.store(:local, "enough-type-game", json.encode(journal))
}

// Opens a commission of book 1377, in which these moves have been made.
pub fn open_commission(moves: List<Move> = []) -> BrowserTab {
  tab = open_tab("/")
  load(tab, Journal { book: 1377, kind: :commission, moves })
  tab
}

pub fn wait_turns(tab: BrowserTab, turns: Int) {
  for _ in 0..turns { tab.click("Wait a turn") }
}

// A page has one button, which carves for it or else prints it.
pub fn press_page(tab: BrowserTab, number: Int) { tab.click(css("#page-{number} button")) }

pub fn pour(tab: BrowserTab, position: Int) { tab.click(css("#mold-{position}")) }

pub fn text_of(tab: BrowserTab, selector: Str) -> Text { tab.texts(css(selector)).join(" | ") }

pub fn amount(text: Str) -> Int { text.replace("−", "-").to_int() else panic("not an amount") }

// Spends 95 coins on 5 Gates, 1 River, 2 Moons, 3 Rains, 2 Eyes and 6 Boats, and so reaches turn 7.
pub fn stock_up(tab: BrowserTab) {
  pour(tab, 1)  // gate gate
  pour(tab, 2)  // rain eye boat
  pour(tab, 3)  // gate boat boat boat
  pour(tab, 2)  // river rain eye
  pour(tab, 3)  // gate moon moon boat
  pour(tab, 2)  // gate rain boat
}

// Stocks up, prints page 3 on turn 7, page 1 on turn 8 and page 2 on turn 11, and lets time run
// out. That takes a wooden Peak, Bell and Knot.
pub fn play_short_game(tab: BrowserTab) {
  stock_up(tab)
  for number in [3, 1, 1] { press_page(tab, number) }
  wait_turns(tab, 2)
  for number in [2, 2] { press_page(tab, number) }
  wait_turns(tab, 13)
}

pub fn follow_advice(tab: BrowserTab) {
  advice = text_of(tab, "#advice")
  if advice.starts_with("I'd pour") {
    tab.click(css(".mold:has(.best)"))
  } else if advice.cut_text("page ").1 is some(rest) {
    press_page(tab, rest.cut('.').0.to_int() else panic("she named no page"))
  } else {
    wait_turns(tab, 1)
  }
}

pub fn follow_advice_until(tab: BrowserTab, turn: Int) {
  tab.click("Ask her advice")
  while text_of(tab, "#turn") != "Turn {turn} of 24" { follow_advice(tab) }
}

// The game that following the advisor from the start would save.
pub fn her_game(book: BookNumber, kind: Kind) -> Journal {
  var game = Game(Book(book), kind), journal = Journal { book, kind }
  while not game.is_over() {
    move = advisor.next_move(game)
    expect game.play(move)
    journal.moves.push(move)
  }

  journal
}

// Reads symbols back from their strokes, as in "moon bell". The selector matches a row of siblings.
pub fn drawn(tab: BrowserTab, selector: Str) -> Text {
  var names = List<Text>()
  for position in 1..=tab.count(css(selector)) {
    path = tab.attribute(css("{selector}:nth-of-type({position}) .glyph :first-child"), "d")
    symbol = Symbol.all.first_where(it => path == strokes(it)) else panic("not a symbol")
    names.push(symbol.name)
  }

  names.join(" ")
}

// The advisor's ordinary game of book 1377, as it was saved before there were commissions.
pub fn old_save() -> Text {
  moves = [
    `{"cast":3},{"cast":3},{"cast":1},{"cast":1},{"cast":2},{"cast":3},{"cast":3},{"print":1}`,
    `{"cast":2},{"print":3},{"cast":3},"wait",{"print":5},{"cast":0},"wait",{"cast":1}`,
    `{"print":2},{"print":7},{"print":8},{"print":9},{"print":4},"wait",{"cast":1},{"carve":10}`,
    `{"print":10},{"print":11},{"carve":13},{"print":13},{"print":12},{"print":15},{"carve":6}`,
    `{"print":6},{"cast":0},{"print":14}`,
  ]
  `{"book":1377,"moves":[` + moves.join(",") + `]}`
}

pub fn old_moves() -> List<Move> {
  (json.try_decode<Journal>(old_save()) else panic("the old save can't be read")).moves
}
