// A game as it's saved: its kind, a book's number and the moves made. The game is rebuilt by
// playing them, so not even a save that was edited by hand can break a rule.
import json { Json }
import ./book { Book, BookNumber }
import ./game { Game, Move }
import ./terms { Kind }

pub data Journal { book: BookNumber, kind: Kind = :ordinary, moves: List<Move> = [] }

// An ordinary game's save names no kind, just as it didn't before there were commissions.
pub Journal is Json { omits_defaults = true }

pub fn Journal.replay(self) -> Game {
  var game = Game(Book(@book), @kind)
  for move in @moves { _ = game.play(move) }
  game
}

// A move that isn't allowed is left out.
pub fn Journal.add(edit self, move: Move) {
  var game = @replay()
  if game.play(move) { @moves.push(move) }
}

// A save that was edited, or made before a change of prices, may end with moves that are refused.
pub fn Journal.take_back(edit self) {
  var game = Game(Book(@book), @kind), last_allowed = 0
  for at, move in @moves {
    if game.play(move) { last_allowed = at }
  }

  if game.can_take_back() { @moves.truncate(last_allowed) }
}
