import ./book { Book, BookNumber }
import ./helpers { book_of, careless_moves, is_near, mold_of, page_of, play_all, wait_until }

fn at_first_page(pages: [Str]) -> Game {
  var game = Game(book_of("moon", pages, mold: "moon"))
  wait_until(edit game, 7)
  game
}

test "with the whole book on the desk, a piece gains 3 + 4 - 5 if it's needed, and else loses 5" {
  game = at_first_page(["moon moon", "bell"])
  expect appraise(game, mold_of("moon moon bell")) == 6
  expect appraise(game, mold_of("moon moon moon")) == -1
  expect appraise(game, mold_of("eye")) == -5
}

test "bronze saves no carving where there's wood already" {
  var game = at_first_page(["moon"])
  expect next_move(game) == :cast(0)
  play_all(edit game, [:carve(1)])
  expect appraise(game, mold_of("moon")) == -2 and next_move(game) == :print(1)
}

test "type that's tied up doesn't count toward the page on the desk" {
  var game = at_first_page(["moon", "moon"])
  play_all(edit game, [:cast(0), :print(1)])
  expect appraise(game, mold_of("moon")) == 2
}

test "an unseen symbol is worth something while there are pages to come" {
  game = Game(book_of("moon", ["moon"], mold: "moon"))

  // One sighting and twelve halves give Eye a chance of 1 in 14, of saving 7 coins.
  expect is_near(piece_gain(game, Forecast(game.seen_pages()), :eye, 1), 0.5 - 5.0)
}

test "on the last turn, she counts on only the one page that there's time for" {
  var game = at_first_page(List.filled(15, "moon"))
  wait_until(edit game, 24)
  expect appraise(game, mold_of("moon moon")) == 3 - 10
}

test "she pours for a gain of one coin, but not for none" {
  (page, spares, gain) =
    each(("moon moon moon", "eye", 1), ("moon moon moon moon moon", "eye eye", 0))
  var game = Game(book_of("moon", [page], mold: "{page} {spares}"))
  wait_until(edit game, 7)
  expect appraise(game, game.offer()[0]) == gain
  expect (next_move(game) == :cast(0)) == (gain == 1)
}

test "her advice can be followed, however the game has been played" (
  number: BookNumber,
  seed: u32,
) {
  var game = Game(Book(number))
  for move in careless_moves(Book(number), seed) {
    var followed = copy game
    expect followed.play(next_move(game))
    _ = game.play(move)
  }
}

test "she waits while she has turns to spare, and then carves" {
  var game = at_first_page(["bell bell", "eye"])
  wait_until(edit game, 22)
  expect next_move(game) == :wait
  wait_until(edit game, 23)
  expect next_move(game) == :carve(2)
}

test "pages that haven't arrived make no difference to her" (number: BookNumber) {
  var rewritten = Book(number)
  for edit page in rewritten.pages[3..] { page = page_of("bell bell bell", page.number) }
  var game = Game(Book(number)), other = Game(rewritten)
  for turn in [1, 7] {
    wait_until(edit game, turn)
    wait_until(edit other, turn)
    expect game.offer().all(mold => appraise(game, mold) == appraise(other, mold))
  }
}

fn opinions(game: Game) -> (Move, List<Int>) {
  (next_move(game), game.offer().map(mold => appraise(game, mold)))
}

test "on no turn of a game do later pages or later offers make a difference to her" (
  number: BookNumber,
  seed: u32,
) {
  original = Book(number)
  moves = careless_moves(original, seed)
  var game = Game(original), shown = Set<Int>(), checked_turn = 0
  for at, move in moves {
    for page in game.desk() { shown.add(page.number) }
    if game.shop.turn > checked_turn {
      checked_turn = game.shop.turn
      var rewritten = copy original
      for edit page in rewritten.pages {
        if not shown.has(page.number) { page = page_of("bell bell bell", page.number) }
      }

      for edit offer in rewritten.offers[checked_turn..] { offer = [mold_of("bell")] }
      var other = Game(rewritten)
      for earlier in moves[..at] { _ = other.play(earlier) }
      expect opinions(other) == opinions(game)
    }

    _ = game.play(move)
  }
}

test "her appraisal counts the sample, every page that's been printed and the desk" {
  printed = each(0..=11)
  var game = at_first_page(List.filled(15, "eye"))
  for number in 1..=printed {
    _ = game.play(:carve(number))
    expect game.play(:print(number))
  }

  // She has seen one Moon, in the sample, and an Eye on each other page. A Moon would be paid 3 in
  // each run of up to three unread pages that needed it, and save one carving at most.
  share = 1.5 / F64(1 + printed + 3 + 6)
  unread = F64(12 - printed)
  run = min(unread, 3.0)
  uses = (1.0 - (1.0 - share).pow(run)) * unread / run
  expect F64(appraise(game, mold_of("moon"))) == (3.0 * uses + 4.0 * min(uses, 1.0) - 5.0).round()
}

test "she finishes each book, and makes a good profit on average" {
  games = List.filled_by(20, index => play_out(Game(Book(index + 1))))
  expect games.all(game => game.pages_left() == 0)
  expect games.sum(game => game.purse()) / 20 > 240
}

test "she doesn't spend an empty shop's last turn on a page that can't repay it" {
  var game = Game(Book(1377))
  wait_until(edit game, 24)
  expect play_out(game).purse() == 150
}

test "in the last three turns of an unfinished book, she does as well as waiting or any one page" (
  number: BookNumber,
  seed: u32,
  idle_turns: u8,
) {
  // A player who has done nothing lately may have anything from a full shop to an empty one.
  for turn in 22..=24 {
    var game = Game(Book(number))
    for move in careless_moves(Book(number), seed) {
      if game.shop.turn < turn - idle_turns % 24 { _ = game.play(move) }
    }

    if game.pages_left() <= 25 - turn { continue }
    wait_until(edit game, turn)
    hers = play_out(game).purse()
    expect hers >= game.purse()
    for page in game.desk() {
      var other = copy game
      _ = other.play(:carve(page.number))
      expect other.play(:print(page.number)) and hers >= other.purse()
    }
  }
}

test "wood that's tied up is no reason to pay for bronze that no page needs" {
  var game = at_first_page(["eye", "bell"])
  play_all(edit game, [:carve(1), :print(1)])
  expect appraise(game, mold_of("eye")) == -5
}

fn purse_after_printing(take game: Game, number: Int) -> Int {
  _ = game.play(:carve(number))
  expect game.play(:print(number))
  game.purse()
}

test "with one page left, a tag is exactly what its mold adds to printing that page now" (
  number: BookNumber,
  molds: [u8; 20],
) {
  var game = Game(Book(number))
  for mold in molds[..6] {
    // Half of these are refused, which leaves work for wood.
    if not game.play(:cast(mold % 8)) { expect game.play(:wait) }
  }

  for page in 1..=14 {
    _ = game.play(:cast(molds[5 + page] % 8))
    _ = game.play(:carve(page))
    expect game.play(:print(page))
  }

  for index, mold in game.offer() {
    var poured = copy game
    if not poured.play(:cast(index)) { continue }
    expect appraise(game, mold) == purse_after_printing(poured, 15) - purse_after_printing(game, 15)
  }
}

// Turn 24, with just these pages left. The mold is the only offer, and was poured `stock` times.
fn at_last_turn(pages: [Str], mold: Str, stock: Size = 0) -> Game {
  printed = 15 - pages.size
  var game = Game(book_of("moon", List.filled(printed, "eye") + pages, mold))
  play_all(edit game, List.filled(stock, Move.cast(0)))
  wait_until(edit game, 24 - printed)
  for number in 1..=printed {
    _ = game.play(:carve(number))
    expect game.play(:print(number))
  }

  game
}

test "on turn 24 she pours and carves for a last page that breaks even, and for no worse" {
  // The bonus pays for five pieces of wood. Two bronze Moons cost 10, earn 6 and save 8.
  (moons, mold, tag, advice) = each(
    (5, "bell", -5, Move.carve(15)),
    (6, "bell", -5, Move.wait),
    (6, "moon moon", 4, Move.cast(0)),
    (7, "moon moon", 4, Move.wait),
  )
  page = "moon ".repeat(moons)
  game = at_last_turn([page], mold)
  expect appraise(game, game.offer()[0]) == tag and next_move(game) == advice
  expect (best_mold(game) is not none) == (advice is :cast(_))
  ended = play_out(game)
  expect ended.purse() == game.purse() and ended.pages_left() == Int(advice == :wait)
}

// Three symbols are few enough that a mold is often of use to a page.
type Few = Int where 0 <= it <= 2

fn names_of(line: [Few]) -> Text { line.map(n => Symbol.all[n].name).join(" ") }

test "from any point in turn 24, following her closes no lower than waiting" (
  line: [Few; 12],
  pieces: [Few; 5],
  mold_size: u8,
  stock: Few,
) {
  mold = names_of(pieces[..2 + mold_size % 4])
  for length in 6..=12 {
    (page, other) = (names_of(line[..length]), names_of(line[12 - length..]))
    for game in [at_last_turn([page], mold, stock), at_last_turn([other, page], mold, stock)] {
      expect_no_loss(game)
      for move in [Move.cast(0), Move.carve(15)] {
        var begun = copy game
        if begun.play(move) { expect_no_loss(begun) }
      }
    }
  }
}

fn expect_no_loss(game: Game) {
  hers = play_out(game)
  expect hers.purse() >= game.purse()
  if game.pages_left() > 1 { return }

  // Nor does she get there by giving up on a last page that would at least break even.
  var poured = copy game
  _ = poured.play(:cast(0))
  best = max(purse_after_printing(game, 15), purse_after_printing(poured, 15))
  expect hers.purse() == max(best, game.purse())
  expect (hers.pages_left() == 0) == (best >= game.purse())
}

test "while the book can be finished, the page that she picks really loses least to wood" (
  number: BookNumber,
  seed: u32,
) {
  var game = Game(Book(number))
  for move in careless_moves(Book(number), seed) {
    if game.pages_left() > 25 - game.shop.turn { break }
    if next_move(game) is :carve(picked) | :print(picked) {
      // How far each page falls short of what it would bring if it were all in bronze.
      losses = Map.of(game.desk(), page => {
        gain = purse_after_printing(game, page.number) - game.purse()
        (page.number, 3 * page.symbols.size - gain)
      })

      expect losses.get(picked) == losses.values().min()
    }

    _ = game.play(move)
  }
}
