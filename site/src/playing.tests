// Steps for the page tests. They play book 1377, which begins like this.
//
//   Sample 1  eye rain boat rain river rain rain boat
//   Sample 2  bell eye rain boat moon boat rain eye gate
//   Sample 3  moon boat gate boat gate peak gate rain
//   Page 1    boat peak eye moon boat moon gate
//   Page 2    gate boat rain bell eye knot moon eye gate gate gate
//   Page 3    boat gate gate boat rain boat eye boat
//   Page 4    moon gate boat field moon gate rain moon gate knot rain rain
import json
import test_tabs { BrowserTab, css, open_blank_tab }
import ./glyphs { strokes }
import ./journal { Journal }
import ./symbols { Symbol }

// This is apart from the page's own, so that changing that one fails the tests.
const save_key = "enough-type-game"

pub fn saved_text(tab: BrowserTab) -> Text? { tab.stored(:local, save_key) }

// Saves some text as another tab would. A tab that's asleep doesn't hear of it.
pub fn store(tab: BrowserTab, text: Str, is_heard: Bool = true) {
  tab.store(:local, save_key, text, is_heard: is_heard)
}

// Shows a game as if another tab had just saved it.
pub fn load(tab: BrowserTab, journal: Journal) { store(tab, json.encode(journal)) }

// Opens the page in a browser that already has this save.
pub fn open_save(text: Str) -> BrowserTab {
  tab = open_blank_tab()
  store(tab, text)
  tab.visit("/")
  tab
}

pub fn open_game(journal: Journal) -> BrowserTab { open_save(json.encode(journal)) }

pub fn open_commission() -> BrowserTab { open_game(Journal { book: 1377, kind: :commission }) }

pub fn wait_turns(tab: BrowserTab, turns: Int) {
  for _ in 0..turns { tab.click("Wait a turn") }
}

// A page has one button, which carves for it or else prints it.
pub fn press_page(tab: BrowserTab, number: Int) { tab.click(css("#page-{number} button")) }

// Carves anything that a page lacks, and prints it.
pub fn print_page(tab: BrowserTab, number: Int) {
  if text_of(tab, "#page-{number} button").starts_with("Carve") { press_page(tab, number) }
  press_page(tab, number)
}

pub fn pour(tab: BrowserTab, position: Int) { tab.click(css("#mold-{position}")) }

pub fn text_of(tab: BrowserTab, selector: Str) -> Text { tab.texts(css(selector)).join(" | ") }

pub fn amount(text: Str) -> Int { text.replace("−", "-").to_int() else panic("not an amount") }

// Spends 95 coins on 5 Gates, 1 River, 2 Moons, 3 Rains, 2 Eyes and 6 Boats, and so reaches turn 7.
pub fn stock_up(tab: BrowserTab) {
  pour(tab, 1)  // gate gate
  pour(tab, 2)  // rain eye boat
  pour(tab, 3)  // gate boat boat boat
  pour(tab, 2)  // river rain eye
  pour(tab, 3)  // gate moon moon boat
  pour(tab, 2)  // gate rain boat
}

// Stocks up, prints page 3 on turn 7, page 1 on turn 8 and page 2 on turn 11, and lets time run
// out. That takes a wooden Peak, Bell and Knot.
pub fn play_short_game(tab: BrowserTab) {
  stock_up(tab)
  for number in [3, 1] { print_page(tab, number) }
  wait_turns(tab, 2)
  print_page(tab, 2)
  wait_turns(tab, 13)
}

fn ask_advice(tab: BrowserTab) {
  if not tab.is_checked("Ask her advice") { tab.click("Ask her advice") }
}

pub fn follow_advice(tab: BrowserTab) {
  advice = text_of(tab, "#advice")
  if advice.starts_with("I'd pour") {
    tab.click(css(".mold:has(.best)"))
  } else if advice.cut_text("page ").1 is some(rest) {
    press_page(tab, rest.cut('.').0.to_int() else panic("she named no page"))
  } else {
    wait_turns(tab, 1)
  }
}

pub fn follow_advice_until(tab: BrowserTab, turn: Int) {
  ask_advice(tab)
  while text_of(tab, "#turn") != "Turn {turn} of 24" { follow_advice(tab) }
}

pub fn follow_advice_to_the_end(tab: BrowserTab) {
  ask_advice(tab)
  while tab.count(css(".verdict")) == 0 { follow_advice(tab) }
}

// The numbers of the pages on the shelf that have something, such as ".seal".
pub fn pages_with(tab: BrowserTab, mark: Str) -> List<Int> {
  List.filled_by(15, at => at + 1).filter(page => tab.count(css("#shelf-{page} {mark}")) > 0)
}

// Reads symbols back from their strokes, as in "moon bell". The selector matches a row of siblings.
pub fn drawn(tab: BrowserTab, selector: Str) -> Text {
  var names = List<Text>()
  for position in 1..=tab.count(css(selector)) {
    path = tab.attribute(css("{selector}:nth-of-type({position}) .glyph :first-child"), "d")
    symbol = Symbol.all.first_where(it => path == strokes(it)) else panic("not a symbol")
    names.push(symbol.name)
  }

  names.join(" ")
}
