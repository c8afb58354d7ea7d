// A game as it's saved: its kind, a book's number and the moves made. The game is rebuilt by
// playing them, so not even a save that was edited by hand can break a rule.
//
// A notice shows for as long as the save is damaged. `replay` finds the damage and leaves the save
// as it is, so the notice outlasts a reload. `take_step` mends it, so the notice goes with the
// player's next move, Undo or new book.
import json { Json }
import ./book { Book, BookNumber }
import ./game { Game, Move }
import ./terms { Kind }

// `rest` is whatever else the save held. No release writes any, so it's a sign of damage.
pub data Journal {
  book: BookNumber,
  kind: Kind = :ordinary,
  moves: List<Move> = [],
  rest: json.Unknown = json.Unknown.empty(),
}

// An ordinary game's save names no kind, and a save that names none is ordinary.
pub Journal is Json { omits_defaults = true }

// Where a save is damaged in more than one way, it's the first of these that's told of.
pub type Damage = unreadable | partly_unreadable | refused_moves

// What comes of a save: the game, a journal of just what went into it, and what was wrong.
pub data Replay { game: Game, sound: Journal, damage: Damage? }

// A save that was edited, or made before a change of prices, may have moves that are refused. If
// one can't be read at all, a new game's journal stands in for it.
pub fn Journal.replay(self, is_stand_in: Bool = false) -> Replay {
  var game = Game(Book(@book), @kind), sound = Journal { book: @book, kind: @kind }
  for move in @moves {
    if game.play(move) { sound.moves.push(move) }
  }

  damage: Damage? = if is_stand_in {
    :unreadable
  } else if @rest != json.Unknown.empty() {
    :partly_unreadable
  } else if sound != self {
    :refused_moves
  } else {
    none
  }

  Replay { game, sound, damage }
}

// All that a player can do to a save.
pub type Step = play(Move) | take_back | start(BookNumber, Kind)

// A step that isn't allowed changes nothing. Any other leaves the journal without damage.
pub fn Journal.take_step(edit self, step: Step) {
  self = match step {
    :play(move) => @replay().with_move(move) else return
    :take_back => @replay().without_last_move() else return
    :start(book, kind) => Journal { book, kind }
  }
}

fn Replay.with_move(take self, move: Move) -> Journal? {
  if not @game.play(move) { return none }
  @sound.moves.push(move)
  @sound
}

fn Replay.without_last_move(take self) -> Journal? {
  if not @game.can_take_back() { return none }
  _ = @sound.moves.pop()
  @sound
}
