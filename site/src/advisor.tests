import ./book { Book, BookNumber }
import ./helpers {
  Few, best_by_waiting, careless_game, careless_moves, carve_and_print, eyes, game_with, mold_of,
  names_of, page_of, play_all, purse_after_printing, wait_until,
}
import ./saves { bound_book }
import ./terms { Kind }

test "she pours for a gain of one coin, but not for none" {
  (page, spares, gain) =
    each(("moon moon moon", "eye", 1), ("moon moon moon moon moon", "eye eye", 0))
  game = game_with([page], mold: "{page} {spares}")
  expect appraise(game, game.offer()[0]) == gain
  expect (next_move(game) == :cast(0)) == (gain == 1)
}

test "her advice can be followed, however the game has been played" (
  number: BookNumber,
  seed: u32,
) {
  kind = each(Kind.ordinary, Kind.commission)
  var game = Game(Book(number), kind)
  for move in careless_moves(Book(number), seed, kind) {
    var followed = copy game
    expect followed.play(next_move(game))
    _ = game.play(move)
  }
}

test "she waits while she has turns to spare, and then carves" {
  var game = game_with(["bell bell", "eye"], turn: 22)
  expect next_move(game) == :wait
  wait_until(edit game, 23)
  expect next_move(game) == :carve(2)
}

test "pages that haven't arrived make no difference to her" (number: BookNumber) {
  var rewritten = Book(number)
  for edit page in rewritten.pages[3..] { page = page_of("bell bell bell", page.number) }
  var game = Game(Book(number)), other = Game(rewritten)
  for turn in [1, 7] {
    wait_until(edit game, turn)
    wait_until(edit other, turn)
    expect game.offer().all(mold => appraise(game, mold) == appraise(other, mold))
  }
}

fn opinions(game: Game) -> (Move, List<Int>) {
  (next_move(game), game.offer().map(mold => appraise(game, mold)))
}

test "on no turn of a game do later pages or later offers make a difference to her" (
  number: BookNumber,
  seed: u32,
) {
  (original, kind) = (Book(number), each(Kind.ordinary, Kind.commission))
  moves = careless_moves(original, seed, kind)
  var game = Game(original, kind), shown = Set<Int>(), checked_turn = 0
  for at, move in moves {
    for page in game.desk() { shown.add(page.number) }
    if game.shop.turn > checked_turn {
      checked_turn = game.shop.turn
      var rewritten = copy original
      for edit page in rewritten.pages {
        if not shown.has(page.number) { page = page_of("bell bell bell", page.number) }
      }

      for edit offer in rewritten.offers[checked_turn..] { offer = [mold_of("bell")] }
      var other = Game(rewritten, kind)
      for earlier in moves[..at] { _ = other.play(earlier) }
      expect opinions(other) == opinions(game)
    }

    _ = game.play(move)
  }
}

test "she finishes each book, and makes a good profit on average" {
  games = List.filled_by(20, index => play_out(Game(Book(index + 1))))
  expect games.all(game => game.pages_left() == 0)
  expect games.sum(game => game.purse()) / 20 > 240
}

test "she doesn't spend an empty shop's last turn on a page that can't repay it" {
  var game = Game(Book(1377))
  wait_until(edit game, 24)
  expect play_out(game).purse() == 150
}

test "in the last three turns of an unfinished book, she does as well as waiting or any one page" (
  number: BookNumber,
  seed: u32,
  idle_turns: u8,
) {
  kind = each(Kind.ordinary, Kind.commission)

  // A player who has done nothing lately may have anything from a full shop to an empty one.
  for turn in 22..=24 {
    var game = careless_game(number, seed, kind, turn: turn - idle_turns % 24)
    if game.pages_left() <= 25 - turn { continue }
    wait_until(edit game, turn)
    hers = play_out(game).purse()
    expect hers >= game.purse()
    for page in game.desk() { expect hers >= purse_after_printing(game, page.number) }
  }
}

test "with one page left, a tag is exactly what its mold adds to that page on its best turn" (
  number: BookNumber,
  molds: [u8; 20],
) {
  var game = Game(Book(number))
  for mold in molds[..6] {
    // Half of these are refused, which leaves work for wood.
    if not game.play(:cast(mold % 8)) { expect game.play(:wait) }
  }

  for page in 1..=14 {
    _ = game.play(:cast(molds[5 + page] % 8))
    carve_and_print(edit game, page)
  }

  for index, mold in game.offer() {
    var poured = copy game
    if not poured.play(:cast(index)) { continue }
    expect appraise(game, mold) == best_by_waiting(poured, 15) - best_by_waiting(game, 15)
  }
}

test "on turn 24 she pours and carves for a last page that breaks even, and for no worse" {
  // The bonus pays for five pieces of wood. Two bronze Moons cost 10, earn 6 and save 8.
  (moons, mold, tag, advice) = each(
    (5, "bell", -5, Move.carve(15)),
    (6, "bell", -5, Move.wait),
    (6, "moon moon", 4, Move.cast(0)),
    (7, "moon moon", 4, Move.wait),
  )
  page = "moon ".repeat(moons)
  game = game_with([page], mold, printed: eyes(14), turn: 24)
  expect appraise(game, game.offer()[0]) == tag and next_move(game) == advice
  expect (best_mold(game) is not none) == (advice is :cast(_))
  ended = play_out(game)
  expect ended.purse() == game.purse() and ended.pages_left() == Int(advice == :wait)
}

test "from any point in turn 24, following her closes no lower than waiting" (
  line: [Few; 12],
  pieces: [Few; 5],
  mold_size: u8,
  stock: Few,
) {
  kind = each(Kind.ordinary, Kind.commission)
  mold = names_of(pieces[..2 + mold_size % 4])
  for length in 6..=12 {
    (page, other) = (names_of(line[..length]), names_of(line[12 - length..]))
    for game in [
      game_with([page], mold, stock, printed: eyes(14), turn: 24, kind: kind),
      game_with([other, page], mold, stock, printed: eyes(13), turn: 24, kind: kind),
    ] {
      expect_no_loss(game)
      for move in [Move.cast(0), Move.carve(15)] {
        var begun = copy game
        if begun.play(move) { expect_no_loss(begun) }
      }
    }
  }
}

fn expect_no_loss(game: Game) {
  hers = play_out(game)
  expect hers.purse() >= game.purse()
  if game.pages_left() > 1 { return }

  // Nor does she get there by giving up on a last page that would at least break even.
  var poured = copy game
  _ = poured.play(:cast(0))
  best = max(purse_after_printing(game, 15), purse_after_printing(poured, 15))
  expect hers.purse() == max(best, game.purse())
  expect (hers.pages_left() == 0) == (best >= game.purse())
}

test "while the book can be finished, the page that she picks really loses least to wood" (
  number: BookNumber,
  seed: u32,
) {
  var game = Game(Book(number))
  for move in careless_moves(Book(number), seed) {
    if game.pages_left() > 25 - game.shop.turn { break }
    if next_move(game) is :carve(picked) | :print(picked) {
      // How far each page falls short of what it would bring if it were all in bronze.
      losses = Map.of(game.desk(), page => {
        gain = purse_after_printing(game, page.number) - game.purse()
        (page.number, 3 * page.symbols.size - gain)
      })

      expect losses.get(picked) == losses.values().min()
    }

    _ = game.play(move)
  }
}

test "she plays the ordinary book 1377 just as she did before there were commissions" {
  var game = Game(Book(1377))
  for move in bound_book().moves { expect next_move(game) == move and game.play(move) }
}

test "she averages at least 345 over the first 200 commissions, and binds all but one" {
  set_time_limit(120s)
  games = List.filled_by(200, index => play_out(Game(Book(index + 1), :commission)))
  expect games.sum(game => game.purse()) >= 345 * 200

  // Book 125's last page would lose 4 coins on turn 24.
  expect games.map(game => game.pages_left()) == List.filled_by(200, at => Int(at + 1 == 125))
}

test "her closing purses in books 1 to 200 add up to 53,501, and in commissions to 80,174" {
  set_time_limit(120s)
  (kind, total) = each((Kind.ordinary, 53_501), (Kind.commission, 80_174))
  expect List.filled_by(200, index => play_out(Game(Book(index + 1), kind)).purse()).sum() == total
}

test "she waits for a seal that's coming in time, and else carves before the page is late" {
  (printed_on, advice) = each((7, Move.wait), (8, Move.carve(2)))

  // The page brings 20 sealed, 9 − 4 with wood and 4 late. Its mold is too dear to pour again.
  page = "moon moon moon bell"
  var game = game_with(["bell", page], mold: page, stock: 1, turn: printed_on, kind: :commission)
  play_all(edit game, [:print(1)])
  expect next_move(game) == advice
}

test "she plays out a commission that runs out of time" {
  var game = Game(Book(1377), :commission)
  wait_until(edit game, 24)
  ended = play_out(game)
  expect ended.is_over() and ended.purse() == 150
}

test "she prints a page that's due now ahead of a better one that can wait" {
  pages = ["moon", "bell", "moon moon moon"]
  game = game_with(pages, stock: 4, printed: ["eye"], turn: 10, kind: :commission)
  expect game.shop.grade_for(game.desk()[2]) == :sealed and next_move(game) == :print(2)
}

test "on a careless game's last page, her tags and her play match the best ending" (
  number: BookNumber,
  seed: u32,
) {
  kind = each(Kind.ordinary, Kind.commission)
  var game = Game(Book(number), kind)
  for move in careless_moves(Book(number), seed, kind) {
    if game.pages_left() == 1 { expect_best_last_page(game) }
    _ = game.play(move)
  }
}

test "from any point in a careless commission's turn 24, she closes no lower than waiting" (
  number: BookNumber,
  seed: u32,
) {
  var game = Game(Book(number), :commission)
  for move in careless_moves(Book(number), seed, :commission) {
    if game.shop.turn == 24 { expect play_out(game).purse() >= game.purse() }
    _ = game.play(move)
  }
}

test "in a commission that can't be finished, she still waits for her best page's seal" {
  page = "moon moon moon bell"
  pages = ["bell", "eye", "eye", page] + eyes(11)
  var game = game_with(pages, mold: page, stock: 1, turn: 20, kind: :commission)
  play_all(edit game, [:print(1), :wait])
  expect page_profit(game.shop, game.desk()[2]) == 5 and next_move(game) == :wait
  expect game.play(:wait) and next_move(game) == :print(4)
}

test "she doesn't carve for one page and then give it up, in the commission where she once did" {
  var game = careless_game(6, seed: 1292358149, kind: :commission, turn: 11)
  wait_until(edit game, 22)
  expect play_out(game).purse() >= purse_after_printing(game, 2)
}

test "while a commission can be finished, carving for her page doesn't turn her to another" (
  number: BookNumber,
  seed: u32,
) {
  var game = Game(Book(number), :commission)
  for move in careless_moves(Book(number), seed, :commission) {
    if game.can_be_finished() and next_move(game) is :carve(page) {
      var carved = copy game
      expect carved.play(:carve(page))

      // She may pour first, as in the next test.
      expect advise_on_desk(carved) == :print(page)
    }

    _ = game.play(move)
  }
}

test "once a page's wood is paid for, a mold of its other symbols can be worth pouring" {
  var game = careless_game(18, seed: 14, kind: :commission, turn: 17)
  for move in [Move.carve(9), Move.cast(0), Move.print(9)] {
    expect next_move(game) == move and game.play(move)
  }
}

test "in a commission that can't be finished, she buys no seal for a page that she'd pass over" {
  var game = careless_game(6788, seed: 10, kind: :commission, turn: 21)

  // A mold would raise page 14 from 27 to 50 on its due turn, but page 15 pays 60.
  wait_until(edit game, 23)
  expect game.desk().map(page => accounts.page_pay(game.shop, page)) == [6, 27, 60]
  expect next_move(game) == :print(15)
}

fn expect_best_last_page(game: Game) {
  last = game.desk()[0].number
  best = best_by_waiting(game, last)
  expect play_out(game).purse() >= best
  for index, mold in game.offer() {
    var poured = copy game
    if not poured.play(:cast(index)) { continue }
    expect appraise(game, mold) == best_by_waiting(poured, last) - best
  }
}

test "with one page left, her tags count from its best turn, and she closes no lower than that" (
  earlier: [Few; 4],
  last: [Few; 7],
  pieces: [Few; 3],
  stock: Few,
) {
  (kind, turn) = (each(Kind.ordinary, Kind.commission), each(21..=24))

  // The three pages before the last are all `earlier`, so their type is tied up or in wood.
  (earlier_page, last_page, mold) = (names_of(earlier), names_of(last), names_of(pieces))
  printed = eyes(11) + List.filled(3, earlier_page[..])
  var game = game_with([last_page], mold, stock + 1, printed, turn, kind)
  while not game.is_over() {
    expect_best_last_page(game)
    for move in [Move.cast(0), Move.carve(15)] {
      var begun = copy game
      if begun.play(move) { expect_best_last_page(begun) }
    }

    expect game.play(:wait)
  }
}
