import random { Rng }
import ./book { Book, Mold, Page }
import ./game { Game, Move }
import ./symbols { Symbol }
import ./terms { Kind }

// Reads symbols by name, as in "moon moon bell".
pub fn spell(names: Str) -> List<Symbol> {
  names.words().list().map(name => Symbol.from_name(name) else panic("not a symbol"))
}

pub fn page_of(names: Str, number: Int = 1) -> Page { Page { number, symbols: spell(names) } }

pub fn mold_of(names: Str) -> Mold { Mold { symbols: spell(names) } }

// A book with one sample page, in which the same mold is the only offer on every turn.
pub fn book_of(sample: Str, pages: [Str], mold: Str) -> Book {
  Book {
    sample: [page_of(sample)],
    pages: List.filled_by(pages.size, index => page_of(pages[index], index + 1)),
    offers: List.filled_by(24, _ => [mold_of(mold)]),
  }
}

pub fn play_all(edit game: Game, moves: [Move]) {
  for move in moves { expect game.play(move) }
}

pub fn wait_until(edit game: Game, turn: Int) {
  while game.shop.turn < turn { expect game.play(:wait) }
}

pub fn purse_after_printing(take game: Game, number: Int) -> Int {
  _ = game.play(:carve(number))
  expect game.play(:print(number))
  game.purse()
}

// The moves that a careless player tries in a whole game, including those that are refused. Games
// end both ways: with the book bound, and out of time.
pub fn careless_moves(book: Book, seed: u32, kind: Kind = :ordinary) -> List<Move> {
  var game = Game(book, kind), rng = random.new(seed), moves = List<Move>()
  while not game.is_over() {
    move = careless_move(game, edit rng)
    _ = game.play(move)
    moves.push(move)
  }

  moves
}

fn careless_move(game: Game, edit rng: Rng) -> Move {
  waiting = game.desk().map(page => page.number)
  number = waiting.get(rng.below(4)) else rng.between(0, 16)
  match rng.below(20) {
    0 => :wait
    1..=6 => :cast(rng.between(-1, 4))
    7..=12 => :carve(number)
    else => :print(number)
  }
}

pub fn is_near(a: F64, b: F64) -> Bool { (a - b).abs() < 1e-9 }
