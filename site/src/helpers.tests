// Books, games and steps for the tests of the rules.
import random { Rng }
import ./book { Book, BookNumber, Mold, Page }
import ./game { Game, Move }
import ./shop { Shop }
import ./symbols { Symbol }
import ./terms { Kind }

// Reads symbols by name, as in "moon moon bell".
pub fn spell(names: Str) -> List<Symbol> {
  names.words().list().map(name => Symbol.from_name(name) else panic("not a symbol"))
}

pub fn page_of(names: Str, number: Int = 1) -> Page { Page { number, symbols: spell(names) } }

pub fn mold_of(names: Str) -> Mold { Mold { symbols: spell(names) } }

// Three symbols are few enough that generated pages and molds compete for the same type.
pub type Few = Int where 0 <= it <= 2

pub fn names_of(line: [Few]) -> Text { line.map(n => Symbol.all[n].name).join(" ") }

// A book with one sample page, in which the same mold is the only offer on every turn.
pub fn book_of(sample: Str, pages: [Str], mold: Str) -> Book {
  Book {
    sample: [page_of(sample)],
    pages: List.filled_by(pages.size, index => page_of(pages[index], index + 1)),
    offers: List.filled_by(24, _ => [mold_of(mold)]),
  }
}

// Prints a page, carving whatever it needs, and waits for its type to come back.
pub fn print_and_rest(edit shop: Shop, names: Str) {
  shop.carve_missing(page_of(names))
  expect shop.print(page_of(names))
  for _ in 1..=3 { shop.end_turn() }
}

pub fn play_all(edit game: Game, moves: [Move]) {
  for move in moves { expect game.play(move) }
}

pub fn wait_until(edit game: Game, turn: Int) {
  while game.shop.turn < turn { expect game.play(:wait) }
}

// Carves anything that a page lacks, and prints it.
pub fn carve_and_print(edit game: Game, number: Int) {
  _ = game.play(:carve(number))
  expect game.play(:print(number))
}

// Plays a turn as the fastest printer would, who waits only if the desk is empty.
pub fn hurry(edit game: Game) {
  desk = game.desk()
  if desk.first() is some(page) {
    carve_and_print(edit game, page.number)
  } else {
    expect game.play(:wait)
  }
}

// Pages to fill out a book with.
pub fn eyes(count: Size) -> List<Str> { List.filled(count, "eye") }

// A game with these pages left to print, at the start of a turn. The mold is the only offer, and
// was poured `stock` times. Any `printed` pages come first in the book, and took the turns just
// before.
pub fn game_with(
  pages: [Str],
  mold: Str = "moon",
  stock: Size = 0,
  printed: [Str] = [],
  turn: Int = 7,
  kind: Kind = :ordinary,
) -> Game {
  var game = Game(book_of("moon", printed + pages, mold), kind)
  play_all(edit game, List.filled(stock, Move.cast(0)))
  wait_until(edit game, turn - printed.size)
  for number in 1..=printed.size { carve_and_print(edit game, number) }
  game
}

pub fn purse_after_printing(take game: Game, number: Int) -> Int {
  carve_and_print(edit game, number)
  game.purse()
}

// The moves that a careless player tries in a whole game, including those that are refused. Games
// end both ways: with the book bound, and out of time.
pub fn careless_moves(book: Book, seed: u32, kind: Kind = :ordinary) -> List<Move> {
  var game = Game(book, kind), rng = random.new(seed), moves = List<Move>()
  while not game.is_over() {
    move = careless_move(game, edit rng)
    _ = game.play(move)
    moves.push(move)
  }

  moves
}

// A careless player's game at the start of a turn, or else at its end.
pub fn careless_game(
  number: BookNumber,
  seed: u32,
  kind: Kind = :ordinary,
  turn: Int = 25,
) -> Game {
  var game = Game(Book(number), kind)
  for move in careless_moves(Book(number), seed, kind) {
    if game.shop.turn < turn { _ = game.play(move) }
  }

  game
}

fn careless_move(game: Game, edit rng: Rng) -> Move {
  waiting = game.desk().map(page => page.number)
  number = waiting.get(rng.below(4)) else rng.between(0, 16)
  match rng.below(20) {
    0 => :wait
    1..=6 => :cast(rng.between(-1, 4))
    7..=12 => :carve(number)
    else => :print(number)
  }
}

pub fn is_near(a: F64, b: F64) -> Bool { (a - b).abs() < 1e-9 }
