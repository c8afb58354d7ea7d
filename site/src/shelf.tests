import test_tabs { BrowserTab, css, open_tab }
import ./book { Book, BookNumber }
import ./helpers { careless_moves, spell }
import ./journal { Journal }
import ./playing {
  amount, drawn, load, open_game, pages_with, play_short_game, pour, print_page, stock_up, text_of,
  wait_turns,
}
import ./saves { bound_book, her_game }
import ./terms { Kind }

with test_tabs

test "the shelf has the printed pages, with their wood showing" {
  tab = open_tab("/")
  play_short_game(tab)
  expect [1, 2, 3].map(page => tab.count(css("#shelf-{page} .crisp"))) == [6, 9, 8]
  expect [1, 2, 3].map(page => tab.count(css("#shelf-{page} .rough"))) == [1, 2, 0]
  expect tab.count(css(".gap")) == 12
  expect drawn(tab, "#shelf-3 .place") == "boat gate gate boat rain boat eye boat"
}

test "each purchase shows its pieces' work and its profit" {
  tab = open_tab("/")
  play_short_game(tab)
  expect text_of(tab, "#purchase-2 text") == "2 | 2 | 2"
  expect drawn(tab, "#purchase-5 .piece") == "gate moon moon boat"
  expect text_of(tab, "#purchase-5 text") == "1 | 2 | 1 | 1"
  expect text_of(tab, ".trees b") == "+2 | +3 | −5 | −9 | −5 | −12"
  expect text_of(tab, ".earned small") == "Turn 1 | Turn 2"
  expect text_of(tab, "#earned")
    == "2 of 6 earned their metal, not counting carving saved. The circles count pages printed."
}

test "choosing a purchase lights up what it printed, until it's chosen again" {
  tab = open_tab("/")
  play_short_game(tab)
  expect text_of(tab, "#story") == "Choose a purchase to light up what it printed."
  tab.click(css("#purchase-5"))
  expect text_of(tab, "#story")
    == "Turn 5: 1 Gate, 2 Moon, 1 Boat. It cost 20 and earned 15, on pages 1 and 2."
  expect [1, 2, 3].map(page => tab.count(css("#shelf-{page} .lit"))) == [3, 2, 0]
  tab.click(css("#purchase-5"))
  expect tab.count(css(".lit")) == 0
}

test "a game of nothing but waiting ends with a bare shelf" {
  tab = open_tab("/")
  wait_turns(tab, 24)
  expect tab.count(css(".gap")) == 15 and text_of(tab, "#earned") == "You poured no bronze."
  expect not tab.has_text(css("main"), "Choose a purchase")
}

test "a bound book is all on the shelf, whose purchases add up to the purse" {
  tab = open_tab("/")
  stock_up(tab)
  for number in 1..=15 {
    if number % 4 == 0 { pour(tab, 1) }
    print_page(tab, number)
  }

  for page in Book(1377).pages {
    expect spell(drawn(tab, "#shelf-{page.number} .place")) == page.symbols
  }

  profits = tab.texts(css(".trees b")).map(text => amount(text))
  [opening, pay, bronze, wood, bonus, closing] = tab.texts(css(".verdict dd"))
      .map(text => amount(text))
    else panic("the statement has six lines")
  expect profits.size == 9 and profits.sum() == pay + bronze
  expect pay == 3 * tab.count(css(".shelf .crisp")) and bonus == 20
  expect closing == opening + profits.sum() + wood + bonus
    and closing == amount(text_of(tab, "#purse"))
}

fn line_for(tab: BrowserTab, turn: Int) -> Text {
  tab.click(css("#purchase-{turn}"))
  text_of(tab, "#story")
}

test "a purchase's line names the pages that it printed, if there are any" {
  tab = open_tab("/")
  stock_up(tab)
  wait_turns(tab, 18)
  expect line_for(tab, 1) == "Turn 1: 2 Gate. It cost 10 and earned 0."

  load(tab, bound_book())
  expect line_for(tab, 3) == "Turn 3: 3 Rain. It cost 15 and earned 9, on pages 4 and 8."
  expect line_for(tab, 24) == "Turn 24: 2 Gate. It cost 10 and earned 6, on page 14."

  load(tab, her_game(1377, :commission))
  expect line_for(tab, 18)
    == "Turn 18: 2 Peak, 1 Boat, 1 Bell. It cost 20 and earned 9, on pages 10, 12 and 14."
  expect text_of(tab, "#purse") == "438" and pages_with(tab, ".lit") == [10, 12, 14]
}

// Scrolling stops at whole pixels, so a fraction of one may be hidden.
fn is_on_screen(tab: BrowserTab, selector: Str, height: Int) -> Bool {
  box = tab.bounding_box(css(selector))
  box.y > -1.0 and box.y + box.height < F64(height + 1)
}

// Scrolls the page until an element's top edge is at this height, or as near as it will go.
fn scroll_until(tab: BrowserTab, selector: Str, top: F64) {
  tab.hover(css(selector))
  tab.scroll_by(css(selector), 0.0, tab.bounding_box(css(selector)).y - top)
}

test "on a phone, a purchase that's tapped at the foot of the screen shows its line" {
  set_time_limit(120s)
  tab = open_tab("/")
  tab.resize(390, 664)
  load(tab, her_game(1377, :commission))
  scroll_until(tab, "#purchase-18", top: 664.0 - tab.bounding_box(css("#purchase-18")).height)
  tab.tap(css("#purchase-18"))
  expect is_on_screen(tab, "#purchase-18", 664) and is_on_screen(tab, "#story", 664)
}

test "any purchase that's chosen is on the screen with its line, wherever it was" {
  set_time_limit(120s)
  (width, height) = each((390, 664), (320, 480), (664, 390), (1280, 800))
  at_foot = each(true, false)
  tab = open_tab("/")
  tab.resize(width, height)
  journal = her_game(1377, :commission)
  load(tab, journal)
  for purchase in purchases_of(journal.replay().game.shop) {
    button = "#purchase-{purchase.turn}"
    room = F64(height) - tab.bounding_box(css(button)).height
    scroll_until(tab, button, top: if at_foot { room } else { 0.0 })
    if at_foot { tab.tap(css(button)) } else { tab.press_in(css(button), "enter") }
    expect text_of(tab, "#story").starts_with("Turn {purchase.turn}: ")
    expect is_on_screen(tab, button, height) and is_on_screen(tab, "#story", height)
    line = tab.bounding_box(css("#story"))
    expect not tab.bounding_boxes(css(".trees button")).any(box => box.overlaps(line))
  }
}

test "any purchase's line names just the pages that light up, lowest first" {
  (number, kind): (BookNumber, Kind) = (each(1..=5), each(Kind.ordinary, Kind.commission))
  journal = Journal { book: number, kind, moves: careless_moves(Book(number), u32(number), kind) }
  tab = open_game(journal)
  for purchase in purchases_of(journal.replay().game.shop) {
    named = line_for(tab, purchase.turn).cut_text(", on page").1 else ""
    words = named.replace(",", "").replace(".", "")
    expect words.words().list().filter_map(word => word.to_int()) == pages_with(tab, ".lit")
  }
}
