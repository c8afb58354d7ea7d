import test_tabs { css, open_tab }
import ./playing { pour, text_of, wait_turns }

with test_tabs

test "giving up a game is warned of, and can be canceled" {
  tab = open_tab("/")
  pour(tab, 1)
  tab.click("New book")
  expect tab.is_visible("This gives up your game of book 1377.")
  tab.type(css("dialog input"), "42")
  tab.press("escape")
  expect text_of(tab, "#book, #purse") == "Book 1377 | 140"
}

test "a number that's no book can't be started" {
  tab = open_tab("/")
  tab.click("New book")
  tab.type(css("dialog input"), each("", "0", "10000", "moon"))
  tab.press("enter")
  expect tab.is_disabled("Start")
  tab.click("Cancel")
  expect text_of(tab, "#book") == "Book 1377"
}

test "two people who choose one number get the same game" {
  tabs = [open_tab("/"), open_tab("/", browser: "friend")]
  pour(tabs[0], 1)
  for tab in tabs {
    tab.click("New book")
    tab.type(css("dialog input"), "42")
    tab.click("Start")
  }

  expect text_of(tabs[0], "#book, #purse") == "Book 42 | 150"
  expect tabs[0].screen() == tabs[1].screen()
}

test "the ending offers the same book or another" {
  tab = open_tab("/")
  wait_turns(tab, 24)
  tab.click("Try this one again")
  expect text_of(tab, "#book, #turn") == "Book 1377 | Turn 1 of 24"
  wait_turns(tab, 24)
  tab.click("Print another book")
  expect text_of(tab, "#book") != "Book 1377" and text_of(tab, "#turn") == "Turn 1 of 24"
}

test "a game that the tab hadn't heard of is warned of before it's given up" {
  tab = open_tab("/")
  tab.store(:local, "enough-type-game", `{"book":42,"moves":["wait"]}`, is_heard: false)
  tab.click("New book")
  tab.type(css("dialog input"), "7")
  tab.click("Start")
  expect tab.is_visible("This gives up your game of book 42.")
  tab.click("Start")
  expect text_of(tab, "#book") == "Book 7"
}
