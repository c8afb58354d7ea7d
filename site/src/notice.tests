// What the player is told about a damaged save.
import json
import test_tabs { BrowserTab, css, open_tab, role }
import ./game { Move }
import ./journal { Journal }
import ./playing { open_game, open_save, pour, saved_text, store, text_of, wait_turns }
import ./saves { after_waiting, bound_book }
import ./terms { Kind }

with test_tabs

const unreadable = "Your saved game couldn't be read, so this is a new one."
const partly = "Part of your saved game couldn't be read, and was left out."
const left_out = "Some moves in your saved game weren't allowed, and were left out."

// The game and its notices are as given, and a reload changes neither.
fn expect_lasting(tab: BrowserTab, standing: Str, notices: List<Text>) {
  for _ in 1..=2 {
    expect text_of(tab, "#book, #turn, #purse") == standing
    expect tab.texts(role(:alert)) == notices
    tab.reload()
  }
}

test "a first visit brings no notice" {
  expect_lasting(open_tab("/"), "Book 1377 | Turn 1 of 24 | 150", [])
}

test "a save that can't be read is told of until the next move" {
  tab = open_save(
    each(`{"book":5,"moves":[{"cast":0}`, `{"book":0}`, `{"book":5,"kind":"festival"}`)
  )
  expect_lasting(tab, "Book 1377 | Turn 1 of 24 | 150", [unreadable])
  pour(tab, 1)
  expect_lasting(tab, "Book 1377 | Turn 2 of 24 | 140", [])
}

test "moves that were left out are told of until the next move" {
  tab = open_save(`{"book":1377,"moves":[{"cast":0},{"print":1},{"cast":1}]}`)
  expect_lasting(tab, "Book 1377 | Turn 3 of 24 | 125", [left_out])
  pour(tab, 3)
  expect_lasting(tab, "Book 1377 | Turn 4 of 24 | 105", [])
}

type Harm = intact | cut_short | misspelled | refused_move

fn damaged(sound: Journal, damage: Harm, place: u8) -> Text {
  text = json.encode(sound)
  at = place % text.size
  match damage {
    :intact => text
    :cut_short => text[..at]
    :misspelled => "{text[..at]}x{text[at + 1..]}"
    :refused_move => {
      var journal = copy sound
      journal.moves.insert(place % (sound.moves.size + 1), :print(16))
      json.encode(journal)
    }
  }
}

type Step = wait | undo | book_1377 | book_5

// Returns false if the game has no such step just now.
fn take_step(tab: BrowserTab, step: Step) -> Bool {
  button = match step {
    :wait => "Wait a turn"
    :undo => "Undo"
    :book_1377 | :book_5 => "New book"
  }

  if not tab.is_visible(button) or tab.is_disabled(button) { return false }
  tab.click(button)
  if button == "New book" {
    tab.type(css("dialog [inputmode]"), if step == :book_5 { "5" } else { "1377" })
    tab.click("Start")
  }

  true
}

test "a notice shows exactly when the save is damaged, until the player's next step" (
  kind: Kind,
  length: u8,
  damage: Harm,
  place: u8,
  step: Step,
) {
  sound = Journal { book: 1377, kind, moves: bound_book().moves[..length % 12] }
  tab = open_save(damaged(sound, damage, place))
  expect tab.count(role(:alert)) == Int(damage != :intact)
  if not take_step(tab, step) { return }
  expect tab.count(role(:alert)) == 0
  tab.reload()
  expect tab.count(role(:alert)) == 0
}

test "a save with a name that the game doesn't know is told of" {
  tab = open_save(`{"book":5,"movez":["wait"]}`)
  expect_lasting(tab, "Book 5 | Turn 1 of 24 | 150", [partly])
  pour(tab, 1)
  expect_lasting(tab, "Book 5 | Turn 2 of 24 | 140", [])
}

test "a save that's damaged in two ways has one notice, and the next move mends both" {
  tab = open_save(`{"book":1377,"moves":[{"cast":0},{"print":1}],"note":1}`)
  expect_lasting(tab, "Book 1377 | Turn 2 of 24 | 140", [partly])
  wait_turns(tab, 1)
  expect_lasting(tab, "Book 1377 | Turn 3 of 24 | 140", [])
  expect saved_text(tab) == `{"book":1377,"moves":[{"cast":0},"wait"]}`
}

test "starting the very book that stood in for an unreadable save ends the notice" {
  tab = open_save("nonsense")
  expect take_step(tab, :book_1377)
  expect_lasting(tab, "Book 1377 | Turn 1 of 24 | 150", [])
}

test "a click that makes no move leaves the notice" {
  tab = open_game(after_waiting(6, then: [:cast(0), :cast(1)]))
  tab.press_in(css("#mold-3"), "enter")
  expect_lasting(tab, "Book 1377 | Turn 7 of 24 | 140", [left_out])
  tab.click("Undo")
  expect_lasting(tab, "Book 1377 | Turn 7 of 24 | 150", [])
}

test "an ending has the notice too" {
  tab = open_game(Journal { book: 1377, moves: bound_book().moves + [Move.wait] })
  expect_lasting(tab, "Book 1377 | 304", [left_out])
  tab.click("Try this one again")
  expect_lasting(tab, "Book 1377 | Turn 1 of 24 | 150", [])
}

test "a click in a tab that slept through the damage only brings the notice" {
  tab = open_tab("/")
  store(tab, "nonsense", is_heard: false)
  pour(tab, 1)
  expect_lasting(tab, "Book 1377 | Turn 1 of 24 | 150", [unreadable])
}

test "a tab that has a game keeps it when the save turns unreadable, and saves it again" {
  tab = open_tab("/")
  pour(tab, 1)
  store(tab, "nonsense", is_heard: each(true, false))
  expect text_of(tab, "#turn") == "Turn 2 of 24" and not tab.is_visible(unreadable)
  wait_turns(tab, 1)
  expect_lasting(tab, "Book 1377 | Turn 3 of 24 | 140", [])
}

test "a move ends the notice in every tab" {
  (first, second) = (open_save("nonsense"), open_tab("/"))
  expect second.is_visible(unreadable)
  pour(first, 1)
  expect_lasting(second, "Book 1377 | Turn 2 of 24 | 140", [])
}

test "a step ends the notice even while the storage is full" {
  tab = open_save("nonsense")
  tab.set_storage_full(true)
  expect take_step(tab, each(Step.wait, Step.book_1377, Step.book_5))
  expect not tab.is_visible(unreadable)
}
