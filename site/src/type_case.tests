import test_tabs { BrowserTab, css, open_tab }
import ./journal { Journal }
import ./playing {
  drawn, open_commission, open_game, pour, press_page, print_page, stock_up, text_of, wait_turns,
}
import ./saves { game_on_turn }
import ./terms { Kind }

with test_tabs

test "the case holds what was cast, starting with the sample's commonest symbols" {
  tab = open_tab("/")
  stock_up(tab)
  headings = tab.texts(css(".type-case h3"))
  expect headings[..4] == ["Rain 3 free", "Boat 6 free", "Gate 5 free", "Eye 2 free"]
  expect tab.count(css("#case-boat .bronze")) == 6 and tab.count(css(".type-case .block")) == 19
  expect drawn(tab, "#case-eye .pieces svg") == "eye eye"
}

test "type moves from the case through the press, and back" {
  tab = open_tab("/")
  stock_up(tab)
  expect text_of(tab, ".press li") == "Empty | Empty"

  // Page 3 takes four of the six Boats. Page 1 takes the other two, and a wooden Peak.
  for number in [3, 1] { print_page(tab, number) }
  expect text_of(tab, ".press li") == "Page 1 Back in 2 turns | Page 3 Back in 1 turn"
  expect tab.count(css(".press .bronze")) == 14 and tab.count(css(".press .wood")) == 1
  expect drawn(tab, ".press li:first-child svg > g") == "boat peak eye moon boat moon gate"
  expect text_of(tab, "#case-boat :is(h3, .away)") == "Boat 0 free | 1 | 1 | 1 | 1 | 2 | 2"

  wait_turns(tab, 1)
  expect text_of(tab, ".press li") == "Empty | Page 1 Back in 1 turn"
  expect text_of(tab, "#case-boat :is(h3, .away)") == "Boat 4 free | 1 | 1"

  wait_turns(tab, 1)
  expect text_of(tab, "#case-boat :is(h3, .away)") == "Boat 6 free"
  expect tab.count(css("#case-peak .wood")) == 1 and tab.count(css(".press .block")) == 0
}

fn demand(tab: BrowserTab, name: Str) -> Text { text_of(tab, "#case-{name} .demand") }

// What's to come of the symbols that are named, as in "30 26".
fn figures(tab: BrowserTab, names: Str) -> Text {
  outlooks = names.words().list().map(name => text_of(tab, "#case-{name} .demand :last-child"))
  outlooks.map(words => words.strip_suffix(" to come") else panic("not a figure")).join(" ")
}

test "on turn 1, the case says what she expects on 15 pages, and shows no percentage" {
  tab = if each(true, false) { open_tab("/") } else { open_commission() }
  expect text_of(tab, "#reading").starts_with("I've counted 25 symbols on 3 pages.")
  expect demand(tab, "rain") == "seen 7× 30 to come"
  expect figures(tab, "boat gate eye moon river") == "26 18 14 10 6"
  expect demand(tab, "field") == "not seen 2 to come"
  expect not text_of(tab, ".type-case").contains("%")
  expect text_of(tab, ".type-case header p")
    .ends_with("“To come” is her estimate too, and leaves out the desk's pages.")
}

test "what's to come leaves out the desk, and doesn't change within a turn" {
  tab = if each(true, false) { open_tab("/") } else { open_commission() }
  stock_up(tab)
  expect text_of(tab, "#reading").starts_with("I've counted 51 symbols on 6 pages.")
  expect demand(tab, "boat") == "seen 13× 24 to come"
  expect figures(tab, "gate rain peak knot crane") == "21 17 4 3 1"

  before = text_of(tab, ".demand")
  always(
    () => text_of(tab, ".demand") == before,
    () => {
      pour(tab, 1)
      press_page(tab, 1)
      tab.click("Undo")
      tab.click("Ask her advice")
    },
  )

  tab.reload()
  expect text_of(tab, "#purse") == "45" and text_of(tab, ".demand") == before
}

test "a page that arrives is counted, and is no longer to come" {
  tab = if each(true, false) { open_tab("/") } else { open_commission() }
  stock_up(tab)
  press_page(tab, 3)
  expect figures(tab, "gate boat rain moon field") == "21 21 18 12 2"
}

test "no more pages are to come than there are turns left to bring them" {
  tab = if each(true, false) { open_tab("/") } else { open_commission() }
  stock_up(tab)
  for (turns, turn, boat_and_crane) in [
    (5, 12, "24 1"),
    (1, 13, "22 1"),
    (9, 22, "4 almost none"),
    (1, 23, "2 almost none"),
    (1, 24, "none none"),
  ] {
    wait_turns(tab, turns)
    expect text_of(tab, "#turn") == "Turn {turn} of 24"
    expect figures(tab, "boat crane") == boat_and_crane
  }
}

test "none are to come once the last page has reached the desk" {
  tab = open_game(game_on_turn(21, each(Kind.ordinary, Kind.commission)))
  expect text_of(tab, "#turn") == "Turn 21 of 24" and demand(tab, "gate") == "seen 45× 3 to come"
  press_page(tab, 12)
  expect text_of(tab, "#turn") == "Turn 22 of 24" and demand(tab, "gate") == "seen 47× none to come"
}

test "a figure of exactly 14.5 is 15 to come" {
  tab = open_game(Journal { book: 34, kind: each(Kind.ordinary, Kind.commission) })
  expect text_of(tab, "#reading").starts_with("I've counted 29 symbols on 3 pages.")
  expect demand(tab, "peak") == "seen 3× 15 to come"
}
