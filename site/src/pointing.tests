import test_tabs { BrowserTab, css, open_tab }
import ./playing { load, pour, stock_up, text_of, wait_turns }
import ./saves { after_waiting }

with test_tabs

test "pointing at a compartment lights its symbol on the pages" {
  tab = open_tab("/")
  tab.hover(css("#case-rain"))
  expect tab.count(css(".desk .lit")) == 7
  tab.hover(css("h1"))
  expect tab.count(css(".lit")) == 0
}

test "pointing at a mold shows where its pieces would go, until it's poured" {
  tab = open_tab("/")
  stock_up(tab)
  tab.hover(css("#mold-3"))
  expect tab.count(css(".preview")) == 4 and tab.count(css("#case-gate .preview")) == 2
  expect tab.count(css("#page-2 .lit")) == 5
  pour(tab, 3)
  expect tab.count(css(".preview")) == 0
}

test "a mold that has the focus shows where its pieces would go" {
  tab = open_tab("/")
  tab.focus(css("#mold-1"))
  expect tab.count(css("#case-gate .preview")) == 2
  tab.press("shift+tab")
  expect tab.count(css(".preview")) == 0
}

fn molds_and_compartments() -> List<Text> {
  List.filled_by(4, at => css("#mold-{at + 1}"))
    + Symbol.all.map(symbol => css("#case-{symbol.name}"))
}

const unlit: (Text, Int, Int) = ("", 0, 0)

fn highlights(tab: BrowserTab) -> (Text, Int, Int) {
  (text_of(tab, ".type-case .lit h3"), tab.count(css(".desk .lit")), tab.count(css(".preview")))
}

test "Tab can light up just what a pointer can" {
  set_time_limit(120s)
  tab = open_tab("/")
  if each(false, true) { stock_up(tab) }

  var by_pointer = Set<(Text, Int, Int)>(), by_keyboard = Set<(Text, Int, Int)>()
  pages = List.filled_by(3, at => css(".desk li:nth-child({at + 1})"))
  for thing in molds_and_compartments() + pages + [css("h1")] {
    tab.hover(thing)
    by_pointer.add(highlights(tab))
  }

  tab.focus("How to play")
  while not tab.is_focused("Ask her advice") {
    tab.press("tab")
    by_keyboard.add(highlights(tab))
  }

  expect by_keyboard == by_pointer and highlights(tab) == unlit
}

test "a symbol that was lit as a game ended isn't lit in the next" {
  set_time_limit(120s)
  tab = open_tab("/")
  wait_turns(tab, 23)
  tab.hover(css("#case-rain"))
  tab.press_in("Wait a turn", "enter")
  tab.hover(css("h1"))
  tab.press_in("Try this one again", "enter")
  expect tab.count(css(".lit")) == 0
}

test "a new game starts unlit, wherever the pointer or the focus was as the last one ended" {
  set_time_limit(120s)
  tab = open_tab("/")
  uses_keyboard = each(false, true)
  for thing in molds_and_compartments() {
    if uses_keyboard { tab.focus(thing) } else { tab.hover(thing) }
    expect highlights(tab) != unlit
    load(tab, after_waiting(24))
    tab.hover(css("h1"))
    tab.press_in("Try this one again", "enter")
    expect highlights(tab) == unlit
  }
}
