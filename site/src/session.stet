// The game that's being played, which is kept in the browser.
import json
import storage
import ./book { BookNumber, book_count }
import ./game as rules { Move }
import ./journal { Damage, Journal }
import ./terms { Kind }

// The Jikji, the oldest surviving book from metal type, was printed in this year.
const first_book = 1377
const save_key = "enough-type-game"

live saved = storage.slot(save_key, Journal { book: first_book })

pub live book_number: BookNumber = @saved.value.book
pub live kind: Kind = @saved.value.kind
pub live game = @saved.value.replay()

// A damaged save stays as it is until the player's next step, so this outlasts a reload. A tab that
// already had a game keeps it if the save turns unreadable, and so has nothing to tell.
pub live damage: Damage? = if @saved.is_unreadable and @saved.found is none {
  :unreadable
} else {
  @saved.value.damage()
}

// A tab that was asleep may have missed another's saves. A click there wasn't meant for the newer
// game, so it only brings the tab up to date, and this returns false.
fn change_shown_game(change: pure fn(edit Journal)) -> Bool {
  (shown, shown_damage) = (copy @saved.value, copy @damage)

  // A save that has turned unreadable leaves the value as it was, so that's looked for first.
  @saved.read_again()
  if @damage != shown_damage { return false }

  @saved.change(newest => {
    if newest != shown { return false }
    change(edit newest)
    true
  })
}

// A move puts a new choice under the pointer, so the second click of a double click is ignored.
pub fn play(move: Move, click: PointerEvent) {
  if click.click_count > 1 { return }
  _ = change_shown_game(it => it.add(move))
}

pub fn take_back() { _ = change_shown_game(it => it.take_back()) }

// Returns false if that would give up a game that wasn't on the screen.
pub fn start(number: BookNumber, new_kind: Kind) -> Bool {
  if not change_shown_game(it => it = Journal { book: number, kind: new_kind }) { return false }

  // The slot writes only a changed value, and this may be the game that stood in for the save.
  if @saved.is_unreadable { _ = Storage.set(:local, save_key, json.encode(@saved.value)) }
  true
}

// Any book but the one that's open.
pub fn another_book() -> BookNumber {
  claim result != @book_number

  (@book_number + Random.below(book_count - 1)) % book_count + 1
}
