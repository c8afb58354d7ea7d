import test_tabs { css, open_tab }
import ./playing { open_commission, press_page, stock_up, text_of, wait_turns }

with test_tabs

test "the prompt counts the spare turns down" {
  tab = open_tab("/")
  expect text_of(tab, "#prompt").starts_with("Stock up for a book of 15 pages.")
  stock_up(tab)
  press_page(tab, 3)
  expect text_of(tab, "#prompt") == "14 pages to print in 17 turns, so you have 3 to spare."
  wait_turns(tab, 3)
  expect text_of(tab, "#prompt").starts_with("14 pages to print in 14 turns. Wait now,")
  wait_turns(tab, 1)
  expect text_of(tab, "#prompt").starts_with("14 pages to print in 13 turns. The book can't")
}

test "the rules open and close" {
  tab = open_tab("/")
  tab.click("How to play")
  expect text_of(tab, "dialog b") == "Pour | Carve | Print"
  tab.click("Back to work")
  expect tab.count(css("dialog")) == 0
}

test "the opening prompt and the rules give the pay of the kind of game that's open" {
  (ordinary, commission) = (open_tab("/", browser: "friend"), open_commission())
  expect text_of(ordinary, "#prompt").ends_with(
    "mold. A piece earns 3 coins each time it prints, and is then tied up for two turns."
  )
  expect text_of(commission, "#prompt").ends_with(
    "mold. Pages are due 3 turns after they arrive, and by turn 24. A bronze piece earns 5 coins "
      + "on a sealed page (on time and all bronze), 3 on time with wood, or 1 late, and is then "
      + "tied up for two turns."
  )

  for tab in [ordinary, commission] { tab.click("How to play") }
  expect text_of(commission, "#rates li")
    == "5 on a sealed page, which is on time and all bronze; | "
      + "3 on a page that's on time, with some wood; | 1 on a late page."
  for words in [
    "is short of.",
    "counting repeats, and each one in bronze pays 3 coins. That type",
    "earns its metal on its second page",
  ] {
    expect text_of(ordinary, "dialog").contains(words)
    expect not text_of(commission, "dialog").contains(words)
  }

  for words in [
    "is short of, or that would replace wood on a page that isn't late.",
    "due 3 turns after its first turn on the desk, or on turn 24 if that's sooner.",
    "still counts toward the whole book's bonus of 20.",
  ] {
    expect text_of(commission, "dialog").contains(words)
    expect not text_of(ordinary, "dialog").contains(words)
  }
}
