// The advisor's tags and moves as the pages or the turns run out.
import ./accounts { page_pay, page_profit }
import ./advisor { best_mold, next_move, play_out }
import ./appraisal { appraise }
import ./book { Book, BookNumber }
import ./game { Game, Move }
import ./helpers {
  Few, careless_game, careless_moves, carve_and_print, eyes, game_with, names_of, play_all,
  purse_after_printing, wait_until,
}
import ./terms { Kind }

// A book that can't be finished

test "in the last three turns of an unfinished book, she does as well as waiting or any one page" (
  number: BookNumber,
  seed: u32,
  idle_turns: u8,
) {
  kind = each(Kind.ordinary, Kind.commission)

  // A player who has done nothing lately may have anything from a full shop to an empty one.
  for turn in 22..=24 {
    var game = careless_game(number, seed, kind, turn: turn - idle_turns % 24)
    if game.pages_left() <= 25 - turn { continue }
    wait_until(edit game, turn)
    hers = play_out(game).purse()
    expect hers >= game.purse()
    for page in game.desk() { expect hers >= purse_after_printing(game, page.number) }
  }
}

test "in a commission that can't be finished, she still waits for her best page's seal" {
  page = "moon moon moon bell"
  pages = ["bell", "eye", "eye", page] + eyes(11)
  var game = game_with(pages, mold: page, stock: 1, turn: 20, kind: :commission)
  play_all(edit game, [:print(1), :wait])
  expect page_profit(game.shop, game.desk()[2]) == 5 and next_move(game) == :wait
  expect game.play(:wait) and next_move(game) == :print(4)
}

test "in a commission that can't be finished, she buys no seal for a page that she'd pass over" {
  var game = careless_game(6788, seed: 10, kind: :commission, turn: 21)

  // A mold would raise page 14 from 27 to 50 on its due turn, but page 15 pays 60.
  wait_until(edit game, 23)
  expect game.desk().map(page => page_pay(game.shop, page)) == [6, 27, 60]
  expect next_move(game) == :print(15)
}

test "she doesn't carve for one page and then give it up, late in a commission" {
  var game = careless_game(6, seed: 1292358149, kind: :commission, turn: 11)
  wait_until(edit game, 22)
  expect play_out(game).purse() >= purse_after_printing(game, 2)
}

// The last page

// The most that the purse can come to, by printing a page now or after any wait.
fn best_by_waiting(take game: Game, number: Int) -> Int {
  var purses = List<Int>()
  while not game.is_over() {
    purses.push(purse_after_printing(game, number))
    expect game.play(:wait)
  }

  purses.max() else panic("the game was over")
}

test "with one page left, a tag is exactly what its mold adds to that page on its best turn" (
  number: BookNumber,
  molds: [u8; 20],
) {
  var game = Game(Book(number))
  for mold in molds[..6] {
    // Half of these are refused, which leaves work for wood.
    if not game.play(:cast(mold % 8)) { expect game.play(:wait) }
  }

  for page in 1..=14 {
    _ = game.play(:cast(molds[5 + page] % 8))
    carve_and_print(edit game, page)
  }

  for index, mold in game.offer() {
    var poured = copy game
    if not poured.play(:cast(index)) { continue }
    expect appraise(game, mold) == best_by_waiting(poured, 15) - best_by_waiting(game, 15)
  }
}

fn expect_best_last_page(game: Game) {
  last = game.desk()[0].number
  best = best_by_waiting(game, last)
  expect play_out(game).purse() >= best
  for index, mold in game.offer() {
    var poured = copy game
    if not poured.play(:cast(index)) { continue }
    expect appraise(game, mold) == best_by_waiting(poured, last) - best
  }
}

test "on a careless game's last page, her tags and her play match the best ending" (
  number: BookNumber,
  seed: u32,
) {
  kind = each(Kind.ordinary, Kind.commission)
  var game = Game(Book(number), kind)
  for move in careless_moves(Book(number), seed, kind) {
    if game.pages_left() == 1 { expect_best_last_page(game) }
    _ = game.play(move)
  }
}

test "with one page left, her tags count from its best turn, and she closes no lower than that" (
  earlier: [Few; 4],
  last: [Few; 7],
  pieces: [Few; 3],
  stock: Few,
) {
  (kind, turn) = (each(Kind.ordinary, Kind.commission), each(21..=24))

  // The three pages before the last are all `earlier`, so their type is tied up or in wood.
  (earlier_page, last_page, mold) = (names_of(earlier), names_of(last), names_of(pieces))
  printed = eyes(11) + List.filled(3, earlier_page[..])
  var game = game_with([last_page], mold, stock + 1, printed, turn, kind)
  while not game.is_over() {
    expect_best_last_page(game)
    for move in [Move.cast(0), Move.carve(15)] {
      var begun = copy game
      if begun.play(move) { expect_best_last_page(begun) }
    }

    expect game.play(:wait)
  }
}

// The last turn

test "she doesn't spend an empty shop's last turn on a page that can't repay it" {
  var game = Game(Book(1377))
  wait_until(edit game, 24)
  expect play_out(game).purse() == 150
}

test "she plays out a commission that runs out of time" {
  var game = Game(Book(1377), :commission)
  wait_until(edit game, 24)
  ended = play_out(game)
  expect ended.is_over() and ended.purse() == 150
}

test "on turn 24 she pours and carves for a last page that breaks even, and for no worse" {
  // The bonus pays for five pieces of wood. Two bronze Moons cost 10, earn 6 and save 8.
  (moons, mold, tag, advice) = each(
    (5, "bell", -5, Move.carve(15)),
    (6, "bell", -5, Move.wait),
    (6, "moon moon", 4, Move.cast(0)),
    (7, "moon moon", 4, Move.wait),
  )
  page = "moon ".repeat(moons)
  game = game_with([page], mold, printed: eyes(14), turn: 24)
  expect appraise(game, game.offer()[0]) == tag and next_move(game) == advice
  expect (best_mold(game) is not none) == (advice is :cast(_))
  ended = play_out(game)
  expect ended.purse() == game.purse() and ended.pages_left() == Int(advice == :wait)
}

fn expect_no_loss(game: Game) {
  hers = play_out(game)
  expect hers.purse() >= game.purse()
  if game.pages_left() > 1 { return }

  // Nor does she get there by giving up on a last page that would at least break even.
  var poured = copy game
  _ = poured.play(:cast(0))
  best = max(purse_after_printing(game, 15), purse_after_printing(poured, 15))
  expect hers.purse() == max(best, game.purse())
  expect (hers.pages_left() == 0) == (best >= game.purse())
}

test "from any point in turn 24, following her closes no lower than waiting" (
  line: [Few; 12],
  pieces: [Few; 5],
  mold_size: u8,
  stock: Few,
) {
  kind = each(Kind.ordinary, Kind.commission)
  mold = names_of(pieces[..2 + mold_size % 4])
  for length in 6..=12 {
    (page, other) = (names_of(line[..length]), names_of(line[12 - length..]))
    for game in [
      game_with([page], mold, stock, printed: eyes(14), turn: 24, kind: kind),
      game_with([other, page], mold, stock, printed: eyes(13), turn: 24, kind: kind),
    ] {
      expect_no_loss(game)
      for move in [Move.cast(0), Move.carve(15)] {
        var begun = copy game
        if begun.play(move) { expect_no_loss(begun) }
      }
    }
  }
}

test "from any point in a careless commission's turn 24, she closes no lower than waiting" (
  number: BookNumber,
  seed: u32,
) {
  var game = Game(Book(number), :commission)
  for move in careless_moves(Book(number), seed, :commission) {
    if game.shop.turn == 24 { expect play_out(game).purse() >= game.purse() }
    _ = game.play(move)
  }
}
