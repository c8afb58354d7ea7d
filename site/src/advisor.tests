// The advisor's moves. Her tags are in appraisal.tests, and her endings in endgame.tests.
import ./book { Book, BookNumber }
import ./helpers {
  careless_game, careless_moves, game_with, mold_of, page_of, play_all, purse_after_printing,
  wait_until,
}
import ./saves { bound_book }
import ./terms { Kind }

// Whole games

test "her advice can be followed, however the game has been played" (
  number: BookNumber,
  seed: u32,
) {
  kind = each(Kind.ordinary, Kind.commission)
  var game = Game(Book(number), kind)
  for move in careless_moves(Book(number), seed, kind) {
    var followed = copy game
    expect followed.play(next_move(game))
    _ = game.play(move)
  }
}

test "she plays the ordinary book 1377 just as the pinned save has it" {
  var game = Game(Book(1377))
  for move in bound_book().moves { expect next_move(game) == move and game.play(move) }
}

test "she finishes each book, and makes a good profit on average" {
  games = List.filled_by(20, index => play_out(Game(Book(index + 1))))
  expect games.all(game => game.pages_left() == 0)
  expect games.sum(game => game.purse()) / 20 > 240
}

test "she averages at least 345 over the first 200 commissions, and binds all but one" {
  set_time_limit(120s)
  games = List.filled_by(200, index => play_out(Game(Book(index + 1), :commission)))
  expect games.sum(game => game.purse()) >= 345 * 200

  // Book 125's last page would lose 4 coins on turn 24.
  expect games.map(game => game.pages_left()) == List.filled_by(200, at => Int(at + 1 == 125))
}

test "her closing purses in books 1 to 200 add up to 53,501, and in commissions to 80,174" {
  set_time_limit(120s)
  (kind, total) = each((Kind.ordinary, 53_501), (Kind.commission, 80_174))
  expect List.filled_by(200, index => play_out(Game(Book(index + 1), kind)).purse()).sum() == total
}

// What she may know

test "pages that haven't arrived make no difference to her" (number: BookNumber) {
  var rewritten = Book(number)
  for edit page in rewritten.pages[3..] { page = page_of("bell bell bell", page.number) }
  var game = Game(Book(number)), other = Game(rewritten)
  for turn in [1, 7] {
    wait_until(edit game, turn)
    wait_until(edit other, turn)
    expect game.offer().all(mold => appraise(game, mold) == appraise(other, mold))
  }
}

fn opinions(game: Game) -> (Move, List<Int>) {
  (next_move(game), game.offer().map(mold => appraise(game, mold)))
}

test "on no turn of a game do later pages or later offers make a difference to her" (
  number: BookNumber,
  seed: u32,
) {
  (original, kind) = (Book(number), each(Kind.ordinary, Kind.commission))
  moves = careless_moves(original, seed, kind)
  var game = Game(original, kind), shown = Set<Int>(), checked_turn = 0
  for at, move in moves {
    for page in game.desk() { shown.add(page.number) }
    if game.shop.turn > checked_turn {
      checked_turn = game.shop.turn
      var rewritten = copy original
      for edit page in rewritten.pages {
        if not shown.has(page.number) { page = page_of("bell bell bell", page.number) }
      }

      for edit offer in rewritten.offers[checked_turn..] { offer = [mold_of("bell")] }
      var other = Game(rewritten, kind)
      for earlier in moves[..at] { _ = other.play(earlier) }
      expect opinions(other) == opinions(game)
    }

    _ = game.play(move)
  }
}

// Pouring

test "she pours for a gain of one coin, but not for none" {
  (page, spares, gain) =
    each(("moon moon moon", "eye", 1), ("moon moon moon moon moon", "eye eye", 0))
  game = game_with([page], mold: "{page} {spares}")
  expect appraise(game, game.offer()[0]) == gain
  expect (next_move(game) == :cast(0)) == (gain == 1)
}

test "once a page's wood is paid for, a mold of its other symbols can be worth pouring" {
  var game = careless_game(18, seed: 14, kind: :commission, turn: 17)
  for move in [Move.carve(9), Move.cast(0), Move.print(9)] {
    expect next_move(game) == move and game.play(move)
  }
}

// The desk in an ordinary book

test "while the book can be finished, the page that she picks really loses least to wood" (
  number: BookNumber,
  seed: u32,
) {
  var game = Game(Book(number))
  for move in careless_moves(Book(number), seed) {
    if game.pages_left() > 25 - game.shop.turn { break }
    if next_move(game) is :carve(picked) | :print(picked) {
      // How far each page falls short of what it would bring if it were all in bronze.
      losses = Map.of(game.desk(), page => {
        gain = purse_after_printing(game, page.number) - game.purse()
        (page.number, 3 * page.symbols.size - gain)
      })

      expect losses.get(picked) == losses.values().min()
    }

    _ = game.play(move)
  }
}

test "she waits while she has turns to spare, and then carves" {
  var game = game_with(["bell bell", "eye"], turn: 22)
  expect next_move(game) == :wait
  wait_until(edit game, 23)
  expect next_move(game) == :carve(2)
}

// The desk in a commission

test "she prints a page that's due now ahead of a better one that can wait" {
  pages = ["moon", "bell", "moon moon moon"]
  game = game_with(pages, stock: 4, printed: ["eye"], turn: 10, kind: :commission)
  expect game.shop.grade_for(game.desk()[2]) == :sealed and next_move(game) == :print(2)
}

test "while a commission can be finished, carving for her page doesn't turn her to another" (
  number: BookNumber,
  seed: u32,
) {
  var game = Game(Book(number), :commission)
  for move in careless_moves(Book(number), seed, :commission) {
    if game.can_be_finished() and next_move(game) is :carve(page) {
      var carved = copy game
      expect carved.play(:carve(page))

      // She may pour first, so this asks only about the desk.
      expect advise_on_desk(carved) == :print(page)
    }

    _ = game.play(move)
  }
}

test "she waits for a seal that's coming in time, and else carves before the page is late" {
  (printed_on, advice) = each((7, Move.wait), (8, Move.carve(2)))

  // The page brings 20 sealed, 9 − 4 with wood and 4 late. Its mold is too dear to pour again.
  page = "moon moon moon bell"
  var game = game_with(["bell", page], mold: page, stock: 1, turn: printed_on, kind: :commission)
  play_all(edit game, [:print(1)])
  expect next_move(game) == advice
}
