import test_tabs { BrowserTab, css, open_tab }
import ./playing {
  load, open_commission, open_game, pour, press_page, stock_up, text_of, wait_turns,
}
import ./saves { bound_book, game_on_turn }

with test_tabs

test "the README's example runs as shown" {
  tab = open_tab("/")
  expect text_of(tab, "#book") == "Book 1377"
  tab.click(css(".price", text: "Pour −10"))
  expect text_of(tab, "#turn, #case-gate h3") == "Turn 2 of 24 | Gate 2 free"
  for price in [15, 20, 15, 20, 15] { tab.click(css(".price", text: "Pour −{price}")) }
  expect text_of(tab, "#turn, #purse") == "Turn 7 of 24 | 55"
  expect text_of(tab, ".desk li p") == "Page 1 1 missing | Page 2 2 missing | Page 3 Ready"
  tab.click("Print +24")
  expect text_of(tab, "#purse, .desk li b") == "79 | Page 1 | Page 2 | Page 4"
  expect text_of(tab, ".press li") == "Page 3 Back in 2 turns | Empty"
}

test "the workshop and the ending both fit a phone" {
  set_time_limit(120s)
  tab = open_tab("/")
  tab.resize(360, 740)
  stock_up(tab)
  press_page(tab, 3)
  expect not tab.overflows_horizontally(css("html"))
  wait_turns(tab, 17)
  expect tab.is_visible("Your shelf") and not tab.overflows_horizontally(css("html"))
}

fn expect_shown_whole(tab: BrowserTab, words: Str, panel: Str) {
  (inner, outer) = (tab.bounding_box(css(words)), tab.bounding_box(css(panel)))
  expect outer.x <= inner.x and inner.x + inner.width <= outer.x + outer.width
  expect outer.y <= inner.y and inner.y + inner.height <= outer.y + outer.height
  expect not tab.overflows_horizontally(css(words)) and not tab.overflows_horizontally(css("html"))
}

test "the words about saved carving fit a desktop and a phone" {
  set_time_limit(120s)
  (width, height) = each((1280, 800), (360, 740))
  tab = open_tab("/")
  tab.resize(width, height)
  tab.click("Ask her advice")
  pour(tab, 4)

  // A mold of five different symbols makes her longest advice.
  expect text_of(tab, "#advice").starts_with("I'd pour 1 Rain, 1 Eye, 1 Pine, 1 Boat, 1 Bell.")
  expect_shown_whole(tab, "#advice", panel: ".counsel")
  wait_turns(tab, 23)
  expect_shown_whole(tab, "#earned", panel: ".purchases header")
}

test "a commission's words fit a desktop and a phone" {
  set_time_limit(120s)
  (width, height) = each((1280, 800), (360, 740))
  tab = open_commission()
  tab.resize(width, height)
  tab.click("Ask her advice")
  expect_shown_whole(tab, "#book", panel: ".masthead")
  expect_shown_whole(tab, "#prompt", panel: ".prompt")
  expect_shown_whole(tab, "#advice", panel: ".counsel")
  for (opener, words, closer) in [
    ("How to play", "#rates", "Back to work"),
    ("New book", "#about-commission", "Cancel"),
  ] {
    tab.click(opener)
    tab.focus(closer)  // On a phone the rules scroll, and this goes to their end.
    expect_shown_whole(tab, words, panel: "dialog")
    expect not tab.overflows_horizontally(css("dialog"))
    tab.click(closer)
  }

  wait_turns(tab, 6)
  expect text_of(tab, "#due-2") == "Due turn 10 · Seal needs 11 bronze"
  expect_shown_whole(tab, "#due-2", panel: "#page-2")
  load(tab, bound_book(:commission))
  expect_shown_whole(tab, "#shelf-1 .seal", panel: "#shelf-1")
  expect_shown_whole(tab, "#shelf-2 span", panel: "#shelf-2")
  expect_shown_whole(tab, ".verdict dl", panel: ".verdict")
  load(tab, bound_book())
  expect_shown_whole(tab, ".verdict .row :last-child", panel: ".verdict")
}

test "on a phone, the due lines of neighboring pages stand apart" {
  set_time_limit(120s)
  tab = open_commission()
  tab.resize(each(390, 360), 800)
  stock_up(tab)
  wait_turns(tab, 3)
  for page in 1..=3 {
    expect text_of(tab, "#due-{page}").starts_with("Due now")
    expect_shown_whole(tab, "#due-{page}", panel: "#page-{page}")
  }

  lines = [1, 2, 3].map(page => tab.bounding_box(css("#due-{page}")))
  for at in 1..3 {
    expect lines[at].x - (lines[at - 1].x + lines[at - 1].width) >= 12.0
  }
}

test "what's to come fits its compartment on a desktop and a phone" {
  set_time_limit(120s)
  (width, height) = each((1280, 800), (390, 800), (360, 740))
  tab = open_tab("/")
  tab.resize(width, height)
  expect_shown_whole(tab, ".type-case header p", panel: ".type-case")

  // These are the longest words.
  for (turn, name, words) in [(21, "crane", "almost none to come"), (22, "gate", "none to come")] {
    load(tab, game_on_turn(turn))
    expect text_of(tab, "#case-{name} .demand :last-child") == words
    for part in [":first-child", ":last-child"] {
      expect_shown_whole(tab, "#case-{name} .demand {part}", panel: "#case-{name}")
    }
  }
}

test "holding Enter makes one move" {
  tab = open_tab("/")
  tab.focus(css("#mold-1"))
  tab.key_down("enter")
  for _ in 1..=3 { tab.key_repeat("enter") }
  tab.key_up("enter")
  expect text_of(tab, "#turn") == "Turn 2 of 24"
  tab.press("enter")
  expect text_of(tab, "#turn") == "Turn 3 of 24"
}

test "clicking at random breaks nothing, early or late" {
  set_time_limit(120s)
  tab = open_tab("/")
  stock_up(tab)
  wait_turns(tab, each(0, 16, 18))
  tab.run_random_steps(60)
}

test "clicking at random breaks nothing in a commission" {
  set_time_limit(120s)
  tab = open_game(game_on_turn(13, :commission))
  tab.click("Ask her advice")
  tab.run_random_steps(60)
}
