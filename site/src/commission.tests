// A commission on the screen. These play book 1377, whose first pages are in playing.tests.
import test_tabs { BrowserTab, css, open_tab }
import ./game { Move }
import ./playing {
  amount, follow_advice_to_the_end, load, open_commission, open_game, pages_with, pour, press_page,
  stock_up, text_of, wait_turns,
}
import ./saves { after_waiting, bound_book, game_on_turn }

with test_tabs

fn terms_of(tab: BrowserTab, page: Int) -> Text { text_of(tab, "#page-{page} :is(.due, button)") }

test "each page says when it's due, how it stands for its seal, and what it would pay" {
  tab = open_commission()
  stock_up(tab)
  for _ in 1..=2 {
    expect text_of(tab, "#turn, #purse") == "Turn 7 of 24 | 55"
    expect terms_of(tab, 1) == "Due turn 10 · Seal needs 1 bronze | Carve 1 for −4 then +18"
    expect terms_of(tab, 2) == "Due turn 10 · Seal needs 2 bronze | Carve 2 for −8 then +27"
    expect terms_of(tab, 3) == "Due turn 10 · Seal ready | Print +40"
    tab.reload()
  }
}

test "bronze that replaces wood is marked as needed, and wins back the seal" {
  tab = open_commission()
  stock_up(tab)
  press_page(tab, 1)
  expect terms_of(tab, 1) == "Due turn 10 · Seal needs 1 bronze | Print +18"
  expect text_of(tab, "#gaps-4") == "1 needed" and tab.count(css("#mold-4 .needed")) == 1
  pour(tab, 4)
  expect terms_of(tab, 1) == "Due turn 10 · Seal ready | Print +35"
  tab.click("Undo")
  expect terms_of(tab, 1) == "Due turn 10 · Seal needs 1 bronze | Print +18"
  pour(tab, 4)
  press_page(tab, 1)
  expect text_of(tab, "#purse, #due-4") == "61 | Due turn 11 · Seal needs 1 bronze"
}

test "a page is on time on its due turn, and late on the next" {
  tab = open_commission()
  stock_up(tab)
  wait_turns(tab, 3)
  expect terms_of(tab, 3) == "Due now · Seal ready | Print +40"
  wait_turns(tab, 1)
  expect terms_of(tab, 3) == "Late | Print +8"
  expect terms_of(tab, 2) == "Late | Carve 2 for −8 then +9"
  press_page(tab, 3)
  expect text_of(tab, "#purse") == "63" and text_of(tab, "#due-4").starts_with("Due turn 15 · ")
}

test "a seal counts down to bronze that's back by the due turn" {
  tab = open_game(game_on_turn(9, :commission))
  expect text_of(tab, "#turn, #due-5") == "Turn 9 of 24 | Due turn 12 · Seal in 2 turns"
  pour(tab, 4)
  expect text_of(tab, "#due-5") == "Due turn 12 · Seal in 1 turn"
}

test "bronze that's back after the due turn is no use to a seal" {
  tab = open_game(game_on_turn(13, :commission))
  expect text_of(tab, "#turn, #page-6 p")
    == "Turn 13 of 24 | Page 6 Ready in 2 turns | Due turn 14 · Seal needs 2 bronze"
}

test "a page that arrives on turn 22 is due on turn 24" {
  expect open_game(game_on_turn(21, :commission)).count(css("#page-15")) == 0
  tab = open_game(game_on_turn(22, :commission))
  expect text_of(tab, "#turn") == "Turn 22 of 24"
  expect text_of(tab, "#due-15").starts_with("Due turn 24 · ")
}

test "the statement has a line for each grade, and the shelf shows and says each page's" {
  tab = open_game(bound_book(:commission))
  expect tab.texts(css(".verdict dt"))[1..4] == ["Sealed (9)", "On time with wood (3)", "Late (3)"]
  expect text_of(tab, ".verdict dd") == "150 | +375 | +81 | +31 | −245 | −20 | +20 | 392"
  expect pages_with(tab, ".seal") == [1, 3, 5, 7, 8, 9, 11, 12, 15]
  expect pages_with(tab, ".late") == [2, 4, 6] and tab.count(css(".seal, .late")) == 9 + 3
  expect tab.name_of(css("#shelf-1 .seal")) == "Sealed" and text_of(tab, "#shelf-2 .late") == "Late"
}

test "a purchase is credited with what its pages paid, and its circles still count them" {
  tab = open_game(bound_book(:commission))
  expect text_of(tab, "#earned").starts_with("10 of 13 earned their metal,")
  expect text_of(tab, ".trees b")
    == "+70 | +51 | −8 | +12 | +62 | +6 | +20 | +28 | +2 | +5 | +6 | −8 | −4"
  expect 150 + tab.texts(css(".trees b")).sum(text => amount(text)) - 20 + 20 == 392
  tab.click(css("#purchase-9"))
  expect text_of(tab, "#story")
    .ends_with("It cost 25 and earned 27, on pages 2, 5, 6, 8, 11 and 15.")

  ordinary = open_tab("/", browser: "friend")
  load(ordinary, bound_book())
  expect text_of(tab, ".trees text") == text_of(ordinary, ".trees text")
  expect ordinary.count(css(".shelf .sheet")) == 15 and ordinary.count(css(".seal, .late")) == 0
}

test "a commission of nothing but waiting has three empty lines" {
  tab = open_game(after_waiting(24, kind: :commission))
  expect tab.texts(css(".verdict dt"))[1..4] == ["Sealed (0)", "On time with wood (0)", "Late (0)"]
  expect text_of(tab, ".verdict dd") == "150 | 0 | 0 | 0 | 0 | 0 | 0 | 150"
}

test "on turn 24 she pours for a seal that repays the mold" {
  tab = open_commission()
  stock_up(tab)
  pour(tab, 1)
  wait_turns(tab, 2)
  pour(tab, 2)
  wait_turns(tab, 14)
  press_page(tab, 3)
  expect text_of(tab, "#turn, #purse") == "Turn 24 of 24 | 38"
  expect terms_of(tab, 4) == "Due now · Seal needs 1 bronze | Carve 1 for −4 then +33"

  tab.click("Ask her advice")
  expect text_of(tab, "#advice").starts_with("I'd pour") and text_of(tab, "#mold-3 .best") == "+7"
  pour(tab, 3)
  expect text_of(tab, "#advice") == "I'd print page 4."
  expect terms_of(tab, 4) == "Due now · Seal ready | Print +60"
  press_page(tab, 4)
  expect text_of(tab, ".verdict .total dd") == "78"
}

test "the score to beat is what following her through the same commission brings" {
  set_time_limit(120s)
  tab = open_commission()
  follow_advice_to_the_end(tab)
  expect text_of(tab, "#purse") == "438"
  expect text_of(tab, "#comparison").ends_with("closed on 438. You matched her exactly.")
}

test "the chart closes where the purse does" {
  tab = open_game(bound_book(:commission))

  // Her 438 coins are at the top, where y is 8, and 0 is at 118. So 392 is at 19.
  expect (tab.attribute(css("polyline.yours"), "points") else "").ends_with(" 342,19")
  expect (tab.attribute(css("polyline.hers"), "points") else "").ends_with(",8")
}
