import test_tabs { BrowserTab, css, open_tab }
import ./journal { Journal }
import ./playing {
  follow_advice_to_the_end, load, open_game, play_short_game, print_page, text_of, wait_turns,
}
import ./saves { bound_book }

test "the statement adds up" with test_tabs {
  tab = open_tab("/")
  play_short_game(tab)
  expect tab.is_focused(css("h2", text: "Time ran out with 12 pages to go"))
  expect tab.texts(css(".verdict dt"))[1..4]
    == ["Pages printed (3)", "Bronze cast (19)", "Wood carved (3)"]
  expect text_of(tab, ".verdict dd") == "150 | +69 | −95 | −12 | 0 | 112"
}

expect comparison(11, 10).ends_with("closed on 10. You beat her by 1 coin.")

test "the chart and the verdict compare the player with the advisor" with test_tabs {
  tab = open_tab("/")
  play_short_game(tab)
  expect text_of(tab, "#comparison").ends_with("closed on 304. She beat you by 192 coins.")

  // Her 304 coins are at the top, where y is 8, and 0 is at 118. So 150 is at 63, and 112 at 77.
  yours = tab.attribute(css("polyline.yours"), "points") else ""
  expect yours.starts_with("30,63 43,67 ") and yours.ends_with(" 342,77")
  expect (tab.attribute(css("polyline.hers"), "points") else "").ends_with(",8")
}

// Each gridline's label and height, as in "150 at 63". The last four labels are the turns'.
fn gridlines(tab: BrowserTab) -> List<Text> {
  labels = tab.texts(css("figure text"))
  expect labels[tab.count(css("figure path"))..] == ["6", "12", "18", "24"]
  List.filled_by(labels.size - 4, at => {
    path = tab.attribute(css("figure path:nth-of-type({at + 1})"), "d") else panic("no gridline")
    "{labels[at]} at {path.words().list()[1]}"
  })
}

test "the chart has a gridline at every 150 coins, up to the highest purse" with test_tabs {
  tab = open_game(Journal { book: 137, kind: :commission })
  wait_turns(tab, 24)
  expect text_of(tab, "#comparison").contains("the advisor closed on 620.")
  expect gridlines(tab) == ["0 at 118", "150 at 91", "300 at 64", "450 at 38", "600 at 11"]

  load(tab, bound_book())
  expect gridlines(tab) == ["0 at 118", "150 at 63", "300 at 9"]

  // Here her highest purse is exactly 300.
  load(tab, Journal { book: 131, moves: List.filled(24, :wait) })
  expect gridlines(tab) == ["0 at 118", "150 at 63", "300 at 8"]
}

test "doing all that the advisor says binds the book, and matches her" with test_tabs {
  tab = open_tab("/")
  follow_advice_to_the_end(tab)
  expect tab.is_visible("The book is bound") and text_of(tab, "#printed") == "15 of 15"
  expect text_of(tab, ".verdict dd").ends_with("+20 | 304")
  expect text_of(tab, "#comparison").ends_with("You matched her exactly.")
}

test "following her through the commission of book 125 leaves one page unprinted" with test_tabs {
  set_time_limit(120s)
  tab = open_game(Journal { book: 125, kind: :commission })
  follow_advice_to_the_end(tab)
  expect text_of(tab, ".verdict h2") == "Time ran out with 1 page to go"
  expect text_of(tab, "#shelf-13 .gap") == "Not printed"
  expect tab.texts(css(".verdict dl > div"))
    .ends_with(["Bonus for a whole book 0", "Closing purse 396"])
}

test "in the commission of book 9142, doing nothing beats her" with test_tabs {
  tab = open_game(Journal { book: 9142, kind: :commission })
  wait_turns(tab, 24)
  expect text_of(tab, "#comparison")
    == "With the same pages and the same molds, the advisor closed on 36. You beat her by 114 coins."
}

test "a book that's all wood is paid only its bonus, and can close in debt" with test_tabs {
  tab = open_tab("/")
  wait_turns(tab, 6)
  for number in 1..=15 { print_page(tab, number) }

  expect text_of(tab, ".verdict h2, #earned") == "The book is bound | You poured no bronze."
  expect tab.texts(css(".verdict dt"))[1..4]
    == ["Pages printed (15)", "Bronze cast (0)", "Wood carved (50)"]
  expect text_of(tab, ".verdict dd") == "150 | 0 | 0 | −200 | +20 | −30"
  expect text_of(tab, "#comparison").ends_with("She beat you by 334 coins.")
}

test "the second click of a double click doesn't clear the shelf" with test_tabs {
  set_time_limit(120s)
  tab = open_tab("/")
  wait_turns(tab, 24)
  button = each("Print another book", "Try this one again", "Try it as a commission")
  tab.fire_event(button, "click", detail: "2")
  expect tab.is_visible("Your shelf")
  tab.fire_event(button, "click", detail: "1")
  expect text_of(tab, "#turn") == "Turn 1 of 24"
}
