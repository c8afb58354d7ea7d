// The game that's being played, which is kept in the browser.
import storage
import ./book { BookNumber, book_count }
import ./game as rules { Move }
import ./journal { Journal }
import ./terms { Kind }

// The Jikji, the oldest surviving book from metal type, was printed in this year.
const first_book = 1377

live saved = storage.slot("enough-type-game", Journal { book: first_book })

pub live book_number: BookNumber = @saved.value.book
pub live kind: Kind = @saved.value.kind
pub live game = @saved.value.replay()

// A tab that was asleep may have missed another's saves. A click there wasn't meant for the newer
// game, so it only brings the tab up to date, and this returns false.
fn change_shown_game(change: pure fn(edit Journal)) -> Bool {
  shown = copy @saved.value
  @saved.change(newest => {
    if newest != shown { return false }
    change(edit newest)
    true
  })
}

// A move puts a new choice under the pointer, so the second click of a double click is ignored.
pub fn play(move: Move, click: PointerEvent) {
  if click.click_count > 1 { return }
  _ = change_shown_game(it => it.add(move))
}

pub fn take_back() { _ = change_shown_game(it => it.take_back()) }

// Returns false if that would give up a game that wasn't on the screen.
pub fn start(number: BookNumber, new_kind: Kind) -> Bool {
  change_shown_game(it => it = Journal { book: number, kind: new_kind })
}

// Any book but the one that's open.
pub fn another_book() -> BookNumber {
  claim result != @book_number

  (@book_number + Random.below(book_count - 1)) % book_count + 1
}
