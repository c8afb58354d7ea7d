// What the player is told about a damaged save.
import test_tabs { BrowserTab, css, open_blank_tab, open_tab, role }
import ./playing { pour, text_of }

with test_tabs

const unreadable = "Your saved game couldn't be read, so this is a new one."
const left_out = "Some moves in your saved game weren't allowed, and were left out."

fn open_save(text: Str) -> BrowserTab {
  tab = open_blank_tab()
  tab.store(:local, "enough-type-game", text)
  tab.visit("/")
  tab
}

// The game and its notices are as given, and a reload changes neither.
fn expect_lasting(tab: BrowserTab, standing: Str, notices: List<Text>) {
  for _ in 1..=2 {
    expect text_of(tab, "#book, #turn, #purse") == standing
    expect tab.texts(role(:alert)) == notices
    tab.reload()
  }
}

test "a first visit brings no notice" {
  expect_lasting(open_tab("/"), "Book 1377 | Turn 1 of 24 | 150", [])
}

test "a save that can't be read is told of until the next move" {
  tab = open_save(
    each(`{"book":5,"moves":[{"cast":0}`, `{"book":0}`, `{"book":5,"kind":"festival"}`)
  )
  expect_lasting(tab, "Book 1377 | Turn 1 of 24 | 150", [unreadable])
  pour(tab, 1)
  expect_lasting(tab, "Book 1377 | Turn 2 of 24 | 140", [])
}

test "moves that were left out are told of until the next move" {
  tab = open_save(`{"book":1377,"moves":[{"cast":0},{"print":1},{"cast":1}]}`)
  expect_lasting(tab, "Book 1377 | Turn 3 of 24 | 125", [left_out])
  pour(tab, 3)
  expect_lasting(tab, "Book 1377 | Turn 4 of 24 | 105", [])
}
