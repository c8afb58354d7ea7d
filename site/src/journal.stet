// A game as it's saved: a book's number and the moves made. The game is rebuilt by playing them, so
// not even a save that was edited by hand can break a rule.
import json { Json }
import ./book { Book, BookNumber }
import ./game { Game, Move }

pub data Journal is Json { book: BookNumber, moves: List<Move> = [] }

pub fn Journal.replay(self) -> Game {
  var game = Game(Book(@book))
  for move in @moves { _ = game.play(move) }
  game
}

// A move that isn't allowed is left out.
pub fn Journal.add(edit self, move: Move) {
  var game = @replay()
  if game.play(move) { @moves.push(move) }
}

// A save that was edited, or made before a change of prices, may end with moves that are refused.
pub fn Journal.take_back(edit self) {
  var game = Game(Book(@book)), last_allowed = 0
  for at, move in @moves {
    if game.play(move) { last_allowed = at }
  }

  if game.can_take_back() { @moves.truncate(last_allowed) }
}
