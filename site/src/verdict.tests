import test_tabs { css, open_tab }
import ./playing { play_short_game, text_of }

test "the statement adds up" with test_tabs {
  tab = open_tab("/")
  play_short_game(tab)
  expect tab.is_focused(css("h2", text: "Time ran out with 12 pages to go"))
  expect tab.texts(css(".verdict dt"))[1..4]
    == ["Pages printed (3)", "Bronze cast (19)", "Wood carved (3)"]
  expect text_of(tab, ".verdict dd") == "150 | +69 | −95 | −12 | 0 | 112"
}
