// Saved games for the tests to open.
import json
import ./advisor
import ./book { Book, BookNumber }
import ./game { Game, Move }
import ./journal { Journal }
import ./terms { Kind }

// The advisor's moves in the ordinary book 1377, as they were released. They bind the book in
// either kind of game. journal.tests pins these two saves, so their text must never change.
pub fn pinned_save(kind: Kind) -> Text {
  moves = [
    `{"cast":3},{"cast":3},{"cast":1},{"cast":1},{"cast":2},{"cast":3},{"cast":3},{"print":1}`,
    `{"cast":2},{"print":3},{"cast":3},"wait",{"print":5},{"cast":0},"wait",{"cast":1}`,
    `{"print":2},{"print":7},{"print":8},{"print":9},{"print":4},"wait",{"cast":1},{"carve":10}`,
    `{"print":10},{"print":11},{"carve":13},{"print":13},{"print":12},{"print":15},{"carve":6}`,
    `{"print":6},{"cast":0},{"print":14}`,
  ].join(",")
  match kind {
    :ordinary => `{"book":1377,"moves":[` + moves + `]}`
    :commission => `{"book":1377,"kind":"commission","moves":[` + moves + `]}`
  }
}

// The pinned game, at its ending.
pub fn bound_book(kind: Kind = :ordinary) -> Journal {
  json.try_decode<Journal>(pinned_save(kind)) else panic("a pinned save can't be read")
}

// The pinned game, at the start of a turn.
pub fn game_on_turn(turn: Int, kind: Kind = :ordinary) -> Journal {
  var game = Game(Book(1377), kind), journal = Journal { book: 1377, kind }
  for move in bound_book(kind).moves {
    if game.shop.turn == turn { break }
    expect game.play(move)
    journal.moves.push(move)
  }

  journal
}

// Book 1377 after so many turns of waiting, and any moves since.
pub fn after_waiting(turns: Size, then: List<Move> = [], kind: Kind = :ordinary) -> Journal {
  Journal { book: 1377, kind, moves: List.filled(turns, Move.wait) + then }
}

// The game that following the advisor from the start would save.
pub fn her_game(book: BookNumber, kind: Kind) -> Journal {
  var game = Game(Book(book), kind), journal = Journal { book, kind }
  while not game.is_over() {
    move = advisor.next_move(game)
    expect game.play(move)
    journal.moves.push(move)
  }

  journal
}
