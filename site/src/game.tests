import ./book { BookNumber }
import ./helpers { book_of, careless_moves, play_all, wait_until }

fn small_game() -> Game {
  Game(book_of("moon", ["moon moon", "bell", "moon", "eye", "pine"], mold: "moon moon"))
}

test "pages arrive on turn 7, three at first and then one for each that's printed" {
  var game = small_game()
  wait_until(edit game, 6)
  expect game.desk().is_empty() and game.seen_pages().size == 1 and not game.play(:carve(1))
  wait_until(edit game, 7)
  expect game.desk().map(page => page.number) == [1, 2, 3] and not game.play(:carve(4))
  play_all(edit game, [:carve(2), :print(2), :wait])
  expect game.desk().map(page => page.number) == [1, 3, 4] and game.seen_pages().size == 5
}

test "the pages seen are the sample and all that have been on the desk, all through a game" (
  number: BookNumber,
  seed: u32,
) {
  var game = Game(Book(number)), shown = Book(number).sample
  for move in careless_moves(Book(number), seed) {
    shown += game.desk().filter(page => not shown.has(page))
    expect game.seen_pages() == shown and game.whole_text() is none
    _ = game.play(move)
  }
}

test "careless games reach both endings, and some go into debt" {
  games = List.filled_by(20, seed => {
    var game = Game(Book(1377))
    for move in careless_moves(Book(1377), u32(seed)) { _ = game.play(move) }
    game
  })

  expect 5 <= games.count(game => game.pages_left() == 0) <= 15
  expect games.any(game => accounts.history(game.shop).any(purse => purse < 0))
}

test "pouring ends a stocking turn, and later is allowed once a turn" {
  var game = small_game()
  expect game.play(:cast(0)) and game.shop.turn == 2
  wait_until(edit game, 7)
  expect game.play(:cast(0)) and game.shop.turn == 7
  expect not game.play(:cast(0))
  play_all(edit game, [:print(1), :cast(0)])
}

test "the foundry takes the last coin but gives no credit, and the carver does" {
  var game = Game(book_of("moon", ["bell"], mold: "eye eye eye eye eye"))
  for _ in 1..=6 { expect game.play(:cast(0)) }
  expect game.purse() == 0 and not game.play(:cast(0))
  expect game.play(:carve(1)) and game.purse() == -4
  expect not game.play(:carve(1))
  expect game.play(:print(1)) and game.is_over()
}

test "turn 24 is the last" {
  var game = small_game()
  expect game.printing_turns_left() == 18
  wait_until(edit game, 24)
  expect game.printing_turns_left() == 1
  play_all(edit game, [:cast(0), :print(1)])
  expect game.is_over() and not game.play(each(Move.wait, Move.carve(2), Move.cast(0)))
}

test "the purchases' profits account for every coin" (number: BookNumber, choices: [u8; 24]) {
  var game = Game(Book(number))
  for choice in choices {
    _ = game.play(:cast(choice % 5))
    desk = game.desk()
    if desk.get(choice % 3) is some(page) {
      _ = game.play(:carve(page.number))
      expect game.is_over() or game.play(:print(page.number))
    }
  }

  profits = accounts.purchases(game.shop).sum(purchase => purchase.profit())
  wood = game.shop.pieces.count(piece => piece.material == :wood)
  expect game.purse() == 150 + profits - 4 * wood + (if game.pages_left() == 0 { 20 } else { 0 })
}
