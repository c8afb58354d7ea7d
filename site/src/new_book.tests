import json
import random
import test_tabs { css, open_tab }
import ./journal { Journal }
import ./playing {
  load, open_game, open_save, pour, saved_text, stock_up, store, text_of, wait_turns,
}
import ./saves { after_waiting, bound_book, pinned_save }
import ./terms { Kind }

with test_tabs

test "giving up a game is warned of, and can be canceled" {
  tab = open_tab("/")
  pour(tab, 1)
  tab.click("New book")
  expect tab.is_visible("This gives up your game of book 1377.")
  tab.type(css("dialog [inputmode]"), "42")
  tab.press("escape")
  expect text_of(tab, "#book, #purse") == "Book 1377 | 140"
}

test "a number that's no book can't be started" {
  tab = open_tab("/")
  tab.click("New book")
  tab.type(css("dialog [inputmode]"), each("", "0", "10000", "moon"))
  tab.press("enter")
  expect tab.is_disabled("Start")
  tab.click("Cancel")
  expect text_of(tab, "#book") == "Book 1377"
}

test "two people who choose one number get the same game" {
  tabs = [open_tab("/"), open_tab("/", browser: "friend")]
  pour(tabs[0], 1)
  for tab in tabs {
    tab.click("New book")
    tab.type(css("dialog [inputmode]"), "42")
    tab.click("Start")
  }

  expect text_of(tabs[0], "#book, #purse") == "Book 42 | 150"
  expect tabs[0].screen() == tabs[1].screen()
}

test "the ending offers the same book or another" {
  tab = open_tab("/")
  wait_turns(tab, 24)
  tab.click("Try this one again")
  expect text_of(tab, "#book, #turn") == "Book 1377 | Turn 1 of 24"
  wait_turns(tab, 24)
  tab.click("Print another book")
  expect text_of(tab, "#book") != "Book 1377" and text_of(tab, "#turn") == "Turn 1 of 24"
}

test "a game that the tab hadn't heard of is warned of before it's given up" {
  tab = open_tab("/")
  store(tab, `{"book":42,"moves":["wait"]}`, is_heard: false)
  tab.click("New book")
  tab.type(css("dialog [inputmode]"), "7")
  tab.click("Start")
  expect tab.is_visible("This gives up your game of book 42.")
  tab.click("Start")
  expect text_of(tab, "#book") == "Book 7"
}

test "a new book can be a commission, which has the same pages and molds, and is saved as one" {
  tab = open_tab("/")
  opening = text_of(tab, ".foundry")
  sample = tab.name_of(css(".desk li:first-child .sheet"))
  tab.click("New book")
  expect tab.is_checked("Ordinary") and not tab.is_checked("Commission")
  expect text_of(tab, "dialog fieldset small")
    == "Pages can wait, and pay the same on any turn. | "
      + "Pages fall due, and pay most on time and all in bronze."
  tab.type(css("dialog [inputmode]"), "1377")
  tab.click("Commission")
  tab.click("Start")
  tab.reload()
  expect text_of(tab, "#book") == "Book 1377 · Commission"
  expect text_of(tab, ".foundry") == opening
  expect tab.name_of(css(".desk li:first-child .sheet")) == sample
}

test "a commission's ending offers only more commissions" {
  tab = open_game(after_waiting(24, kind: :commission))
  expect text_of(tab, ".verdict button") == "Print another book | Try this one again"
  tab.click("Try this one again")
  expect text_of(tab, "#book, #turn") == "Book 1377 · Commission | Turn 1 of 24"
  wait_turns(tab, 24)
  tab.click("Print another book")
  book = text_of(tab, "#book")
  expect book.ends_with(" · Commission") and not book.starts_with("Book 1377 ")
}

test "an old save is an ordinary game, which can be tried as a commission and then left" {
  tab = open_save(pinned_save(:ordinary))
  expect text_of(tab, "#book, #purse") == "Book 1377 | 304"
  tab.click("Try it as a commission")
  expect text_of(tab, "#book, #turn") == "Book 1377 · Commission | Turn 1 of 24"

  tab.click("New book")
  expect tab.is_checked("Commission") and not tab.is_checked("Ordinary")
  tab.type(css("dialog [inputmode]"), "1377")
  tab.click("Ordinary")
  tab.click("Start")
  stock_up(tab)
  expect text_of(tab, "#book, #page-3 :is(p, button)") == "Book 1377 | Page 3 Ready | Print +24"
}

test "Enter gives up a game only on Start, but starts a book if there's no game to lose" {
  tab = open_tab("/")
  stock_up(tab)
  tab.focus("New book")
  for _ in 1..=5 { tab.press("enter") }
  expect text_of(tab, "#book, #turn, #purse") == "Book 1377 | Turn 7 of 24 | 55"
  tab.reload()
  expect text_of(tab, "#book, #turn, #purse") == "Book 1377 | Turn 7 of 24 | 55"

  tab.click("New book")
  tab.type(css("dialog [inputmode]"), "137")
  tab.press("enter")
  expect text_of(tab, "#book, #turn, #purse") == "Book 1377 | Turn 7 of 24 | 55"
  for _ in 1..=3 { tab.press("tab") }
  expect tab.is_focused("Start")
  tab.press("enter")
  expect text_of(tab, "#book, #turn") == "Book 137 | Turn 1 of 24"

  tab.click("New book")
  tab.type(css("dialog [inputmode]"), "34")
  tab.press("enter")
  expect text_of(tab, "#book, #turn") == "Book 34 | Turn 1 of 24"
}

test "an ending has no game to lose, so there's no warning and Enter starts the book" {
  tab = open_game(bound_book())
  tab.click("Bronze")
  tab.click("New book")
  expect not tab.has_text(css("dialog"), "This gives up")
  tab.type(css("dialog [inputmode]"), "9999")
  tab.press("enter")
  expect text_of(tab, "#book, #turn") == "Book 9999 | Turn 1 of 24"
}

const keys: List<Text> = ["enter", "space", "tab", "shift+tab", "down", "7", "backspace", "escape"]

test "whatever keys are pressed in the dialog, only pressing Start gives up a game" {
  set_time_limit(120s)
  (kind, seed) = (each(Kind.ordinary, Kind.commission), each(1..=3))
  (tab, game) = (open_tab("/"), Journal { book: 1377, kind, moves: [:cast(0)] })
  var rng = random.new(seed)
  for _ in 1..=80 {
    if tab.count(css("dialog")) == 0 {
      load(tab, game)
      tab.press_in("New book", "enter")
    }

    key = keys[rng.below(keys.size)]
    presses_start = tab.is_focused("Start") and key is "enter" | "space"
    tab.press(key)
    expect (saved_text(tab) != json.encode(game)) == presses_start
  }
}
