// The game that's being played.
import ./book { Book }
import ./game as rules { Game, Move }

// The Jikji, the oldest surviving book from metal type, was printed in this year.
const first_book = 1377

pub var game = Game(Book(first_book))

// A move puts a new choice under the pointer, so the second click of a double click is ignored.
pub fn play(move: Move, click: PointerEvent) {
  if click.click_count > 1 { return }
  _ = @game.play(move)
}
