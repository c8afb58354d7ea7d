// The game that's being played, which is kept in the browser by the rules in journal.stet.
import json
import storage
import ./book { BookNumber, book_count }
import ./game as rules { Move }
import ./journal { Damage, Journal, Step }
import ./terms { Kind }

// The Jikji, the oldest surviving book from metal type, was printed in this year.
const first_book = 1377
const save_key = "enough-type-game"

live saved = storage.slot(save_key, Journal { book: first_book })

// A tab that already had a game keeps it if the save turns unreadable, so nothing stands in there.
live replay = @saved.value.replay(is_stand_in: @saved.is_unreadable and @saved.found is none)

pub live book_number: BookNumber = @saved.value.book
pub live kind: Kind = @saved.value.kind
pub live game = @replay.game
pub live damage: Damage? = @replay.damage

// Everything that's saved goes through here. A tab that was asleep may have missed another's saves.
// A click there wasn't meant for the newer game, so it only brings the tab up to date, and this
// returns false.
fn take_step(step: Step) -> Bool {
  (shown, shown_damage) = (copy @saved.value, copy @damage)

  // A save that has turned unreadable leaves the value as it was, so that's looked for first.
  @saved.read_again()
  if @damage != shown_damage { return false }

  is_shown = @saved.change(newest => {
    if newest != shown { return false }
    newest.take_step(step)
    true
  })

  // The slot writes only a changed value, and a new book may be the very one that stood in.
  if is_shown and step is :start(_, _) and @saved.is_unreadable {
    _ = Storage.set(:local, save_key, json.encode(@saved.value))
  }

  is_shown
}

// A move puts a new choice under the pointer, so the second click of a double click is ignored.
pub fn play(move: Move, click: PointerEvent) {
  if click.click_count > 1 { return }
  _ = take_step(:play(move))
}

pub fn take_back() { _ = take_step(:take_back) }

// Returns false if that would give up a game that wasn't on the screen.
pub fn start(number: BookNumber, new_kind: Kind) -> Bool { take_step(:start(number, new_kind)) }

// Any book but the one that's open.
pub fn another_book() -> BookNumber {
  claim result != @book_number

  (@book_number + Random.below(book_count - 1)) % book_count + 1
}
