// A game as it's saved: its kind, a book's number and the moves made. The game is rebuilt by
// playing them, so not even a save that was edited by hand can break a rule.
import json { Json }
import ./book { Book, BookNumber }
import ./game { Game, Move }
import ./terms { Kind }

// `rest` is whatever else the save held. No release writes any, so it's a sign of damage.
pub data Journal {
  book: BookNumber,
  kind: Kind = :ordinary,
  moves: List<Move> = [],
  rest: json.Unknown = json.Unknown.empty(),
}

// An ordinary game's save names no kind, just as it didn't before there were commissions.
pub Journal is Json { omits_defaults = true }

// The game, and a journal of just what went into it. A save that was edited, or made before a
// change of prices, may have moves that are refused.
fn Journal.play_through(self) -> (Game, Journal) {
  var game = Game(Book(@book), @kind), sound = Journal { book: @book, kind: @kind }
  for move in @moves {
    if game.play(move) { sound.moves.push(move) }
  }

  (game, sound)
}

pub fn Journal.replay(self) -> Game { @play_through().0 }

pub type Damage = unreadable | partly_unreadable | refused_moves

pub fn Journal.damage(self) -> Damage? {
  if @rest != json.Unknown.empty() { return :partly_unreadable }
  if @play_through().1 != self { :refused_moves } else { none }
}

// A move that isn't allowed changes nothing. Any other leaves the journal without damage.
pub fn Journal.add(edit self, move: Move) {
  var (game, sound) = @play_through()
  if not game.play(move) { return }
  self = sound
  @moves.push(move)
}

pub fn Journal.take_back(edit self) {
  (game, sound) = @play_through()
  if not game.can_take_back() { return }
  self = sound
  _ = @moves.pop()
}
