import json
import test_tabs { css, open_tab }
import ./playing { open_game, pour, press_page, saved_text, stock_up, store, text_of, wait_turns }
import ./saves { after_waiting }

with test_tabs

test "a game outlasts a reload in the middle of a turn" {
  tab = open_tab("/")
  stock_up(tab)
  pour(tab, 4)
  before = tab.screen()
  tab.reload()
  expect tab.screen() == before and text_of(tab, "#purse") == "30"
}

test "two tabs play the same game" {
  (first, second) = (open_tab("/"), open_tab("/"))
  pour(first, 1)
  pour(second, 2)
  pour(first, 3)
  expect text_of(first, "#turn, #purse") == "Turn 4 of 24 | 105"
  expect first.screen() == second.screen()
}

test "a damaged or dishonest save gives a fresh game" {
  tab = open_tab("/")
  pour(tab, 1)
  text = each("nonsense", `{"book":0}`, `{"book":1,"moves":[{"print":1},{"cast":9}]}`)
  store(tab, text)
  tab.reload()
  expect text_of(tab, "#turn, #printed, #purse") == "Turn 1 of 24 | 0 of 15 | 150"
}

test "Undo refunds a carving and then a mold, but never reopens a turn" {
  tab = open_tab("/")
  stock_up(tab)
  expect tab.is_disabled("Undo")
  pour(tab, 1)
  press_page(tab, 2)
  expect text_of(tab, "#purse") == "37"
  tab.click("Undo")
  expect text_of(tab, "#purse") == "45"
  tab.click("Undo")
  expect text_of(tab, "#purse") == "55" and tab.is_disabled("Undo")

  pour(tab, 4)
  press_page(tab, 1)
  expect tab.is_disabled("Undo")
}

test "an old ending, in a tab that slept, doesn't erase the game that was begun since" {
  tab = open_tab("/")
  wait_turns(tab, 24)
  store(tab, `{"book":42,"moves":[{"cast":0}]}`, is_heard: false)
  tab.click("Try this one again")
  tab.reload()
  expect text_of(tab, "#book, #turn, #purse") == "Book 42 | Turn 2 of 24 | 140"
}

test "a control changes the saved game only if that's the game on the screen" {
  (shown, clicks) = each(
    (after_waiting(0), [css("#mold-2")].list()),
    (after_waiting(0), [css("button", text: "New book"), css("dialog .primary")].list()),
    (after_waiting(6), [css("button", text: "Wait a turn")].list()),
    (after_waiting(6), [css("#page-2 button")].list()),
    (after_waiting(6, then: [:carve(1)]), [css("#page-1 button")].list()),
    (after_waiting(6, then: [:carve(1)]), [css("button", text: "Undo")].list()),
    (after_waiting(24), [css("button", text: "Try this one again")].list()),
    (after_waiting(24), [css("button", text: "Print another book")].list()),
    (after_waiting(24), [css("button", text: "Try it as a commission")].list()),
  )
  newest = each(
    shown,
    Journal { ..shown, book: 42 },
    Journal { ..shown, kind: :commission },
    after_waiting(6, then: [:carve(1), :cast(0)]),
  )

  tab = open_game(shown)
  store(tab, json.encode(newest), is_heard: false)
  for target in clicks { tab.click(target) }
  expect (saved_text(tab) != json.encode(newest)) == (newest == shown)

  // Either way, the tab has caught up.
  standing = "#book, #turn, #printed, #purse"
  expect text_of(tab, standing) == text_of(open_tab("/"), standing)
}

test "a game goes on while the storage is full, and is saved once there's room" {
  tab = open_tab("/")
  pour(tab, 1)
  tab.set_storage_full(true)
  for _ in 1..=2 { pour(tab, 1) }
  tab.set_storage_full(false)
  pour(tab, 1)
  tab.reload()
  expect text_of(tab, "#turn, #purse") == "Turn 5 of 24 | 110"
}
