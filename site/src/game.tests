import ./book { BookNumber }
import ./helpers {
  book_of, careless_game, careless_moves, carve_and_print, game_with, hurry, play_all, wait_until,
}
import ./purchases { purchases_of }
import ./terms { Grade }

fn small_game() -> Game {
  Game(book_of("moon", ["moon moon", "bell", "moon", "eye", "pine"], mold: "moon moon"))
}

test "pages arrive on turn 7, three at first and then one for each that's printed" {
  var game = small_game()
  wait_until(edit game, 6)
  expect game.desk().is_empty() and game.seen_pages().size == 1 and not game.play(:carve(1))
  wait_until(edit game, 7)
  expect game.desk().map(page => page.number) == [1, 2, 3] and not game.play(:carve(4))
  play_all(edit game, [:carve(2), :print(2), :wait])
  expect game.desk().map(page => page.number) == [1, 3, 4] and game.seen_pages().size == 5
}

// The new pages that show on the desk if one is printed on every turn that allows it.
fn arrivals_if_hurried(take game: Game) -> Int {
  var arrivals = 0
  while not game.is_over() {
    before = game.desk()
    hurry(edit game)
    if not game.is_over() { arrivals += game.desk().count(page => not before.has(page)) }
  }

  arrivals
}

test "the pages to come are just those that the fastest printer would see arrive" (
  number: BookNumber,
  seed: u32,
) {
  kind = each(Kind.ordinary, Kind.commission)
  var game = Game(Book(number), kind)
  for move in careless_moves(Book(number), seed, kind) {
    if game.play(move) { expect game.pages_to_come() == arrivals_if_hurried(game) }
  }
}

test "a commission's page is due three turns after it arrives, and by turn 24" {
  var game = game_with(List.filled(6, "moon"), mold: "moon moon moon", turn: 8, kind: :commission)
  play_all(edit game, [:cast(0), :print(2), :wait])
  expect game.desk().map(page => game.shop.due_turn(page) else 0) == [10, 10, 12]
  expect game.desk().all(page => not game.shop.is_late(page))
  wait_until(edit game, 11)
  expect game.desk().map(page => game.shop.is_late(page)) == [true, true, false]

  wait_until(edit game, 19)
  play_all(edit game, [:print(1), :wait, :print(3)])
  expect game.desk().map(page => game.shop.due_turn(page) else 0) == [12, 23, 24]
}

test "a commission pays 5 for a seal, 3 on time with wood and 1 when late, and nothing for wood" {
  (page, turn, pay) = each(
    ("moon moon", 7, 10),
    ("moon moon", 10, 10),
    ("moon moon", 11, 2),
    ("moon bell moon", 10, 6),
    ("moon bell moon", 11, 2),
    ("bell", 7, 0),
  )
  var game = game_with([page], mold: "moon moon", stock: 1, turn: turn, kind: :commission)
  _ = game.play(:carve(1))
  before = game.purse()
  expect game.play(:print(1)) and game.purse() == before + pay
}

test "careless commissions have pages of all three grades" {
  games = List.filled_by(20, seed => careless_game(1377, u32(seed), :commission))
  grades = games.flat_map(game => game.shop.prints.map(print => print.grade))
  expect [Grade.sealed, :with_wood, :late].all(grade => grades.count(it => it == grade) >= 10)
}

test "an ordinary game's pages are never due" {
  var game = small_game()
  wait_until(edit game, 24)
  expect game.desk().all(page => game.shop.due_turn(page) is none and not game.shop.is_late(page))
}

test "the pages seen are the sample and all that have been on the desk, all through a game" (
  number: BookNumber,
  seed: u32,
) {
  var game = Game(Book(number)), shown = Book(number).sample
  for move in careless_moves(Book(number), seed) {
    shown += game.desk().filter(page => not shown.has(page))
    expect game.seen_pages() == shown and game.whole_text() is none
    _ = game.play(move)
  }
}

test "careless games reach both endings, and some go into debt" {
  games = List.filled_by(20, seed => careless_game(1377, u32(seed)))
  expect 5 <= games.count(game => game.pages_left() == 0) <= 15
  expect games.any(game => accounts.history(game.shop).any(purse => purse < 0))
}

test "pouring ends a stocking turn, and later is allowed once a turn" {
  var game = small_game()
  expect game.play(:cast(0)) and game.shop.turn == 2
  wait_until(edit game, 7)
  expect game.play(:cast(0)) and game.shop.turn == 7
  expect not game.play(:cast(0))
  play_all(edit game, [:print(1), :cast(0)])
}

test "the foundry takes the last coin but gives no credit, and the carver does" {
  var game = Game(book_of("moon", ["bell"], mold: "eye eye eye eye eye"))
  for _ in 1..=6 { expect game.play(:cast(0)) }
  expect game.purse() == 0 and not game.play(:cast(0))
  expect game.play(:carve(1)) and game.purse() == -4
  expect not game.play(:carve(1))
  expect game.play(:print(1)) and game.is_over()
}

test "five pages have turns to spare until turn 20, and can't be finished after it" {
  (turn, pace) = each(
    (1, Pace.turns_to_spare(13)),
    (19, Pace.turns_to_spare(1)),
    (20, Pace.none_to_spare),
    (21, Pace.too_few_turns),
  )
  var game = small_game()
  wait_until(edit game, turn)
  expect game.pace() == pace and game.can_be_finished() == (turn <= 20)
}

test "turn 24 is the last" {
  var game = small_game()
  expect game.printing_turns_left() == 18
  wait_until(edit game, 24)
  expect game.printing_turns_left() == 1
  play_all(edit game, [:cast(0), :print(1)])
  expect game.is_over() and not game.play(each(Move.wait, Move.carve(2), Move.cast(0)))
}

test "the purchases' profits account for every coin" (number: BookNumber, choices: [u8; 24]) {
  var game = Game(Book(number), each(Kind.ordinary, Kind.commission))
  for choice in choices {
    _ = game.play(:cast(choice % 5))
    desk = game.desk()
    if desk.get(choice % 3) is some(page) and not game.is_over() {
      carve_and_print(edit game, page.number)
    }
  }

  profits = purchases_of(game.shop).sum(purchase => purchase.profit())
  wood = game.shop.pieces.count(piece => piece.material == :wood)
  expect game.purse() == 150 + profits - 4 * wood + (if game.pages_left() == 0 { 20 } else { 0 })
}

data ModelPiece { symbol: Symbol, poured_on: Int?, back_on: Int = 0, earned: Int = 0 }

// README's rules as they'd be played on a table, with a running purse and a pile of pages.
type Model {
  kind: Kind,
  offers: List<List<Mold>>,
  pile: List<Page>,
  desk: List<Page> = [],
  due_turns: Map<Int, Int> = Map(),
  sealed_pages: List<Int> = [],
  late_pages: List<Int> = [],
  pieces: List<ModelPiece> = [],
  turn: Int = 1,
  purse: Int = 150,
  history: List<Int> = [150],
}

fn Model.is_bound(self) -> Bool { @pile.is_empty() and @desk.is_empty() }

fn Model.is_over(self) -> Bool { @turn == 25 or @is_bound() }

fn Model.end_turn(edit self) {
  @history.push(@purse)
  @turn += 1
  while @turn >= 7 and @desk.size < 3 and not @pile.is_empty() {
    page = @pile.remove(0)
    if @kind == :commission { @due_turns[page.number] = min(@turn + 3, 24) }
    @desk.push(page)
  }
}

// Returns the pieces that the page would take, and the symbols that are left without one.
fn Model.pick(self, page: Page) -> (List<Int>, List<Symbol>) {
  in_order = List.filled_by(@pieces.size, id => id).sorted_by(id => @pieces[id].poured_on else 99)
  var taken = List<Int>(), lacking = List<Symbol>()
  for symbol in page.symbols {
    found = in_order.first_where(
      id => @pieces[id].symbol == symbol and @pieces[id].back_on <= @turn and not taken.has(id)
    )
    if found is some(id) { taken.push(id) } else { lacking.push(symbol) }
  }

  (taken, lacking)
}

fn Model.play(edit self, move: Move) -> Bool {
  match move {
    :wait => @end_turn()
    :cast(index) => {
      mold = @offers[@turn - 1].get(index) else return false
      price = 5 * mold.symbols.size
      if price > @purse or @pieces.any(piece => piece.poured_on == @turn) { return false }
      @purse -= price
      @pieces += mold.symbols.map(symbol => ModelPiece { symbol, poured_on: @turn })
      if @turn <= 6 { @end_turn() }
    }
    :carve(number) => {
      page = @desk.first_where(it => it.number == number) else return false
      (_, lacking) = @pick(page)
      if lacking.is_empty() { return false }
      @purse -= 4 * lacking.size
      @pieces += lacking.map(symbol => ModelPiece { symbol, poured_on: none })
    }
    :print(number) => {
      at = @desk.find_where(it => it.number == number) else return false
      (taken, lacking) = @pick(@desk[at])
      if not lacking.is_empty() { return false }
      var rate = 3
      if @due_turns.get(number) is some(due) {
        if @turn > due {
          rate = 1
          @late_pages.push(number)
        } else if taken.all(id => @pieces[id].poured_on is not none) {
          rate = 5
          @sealed_pages.push(number)
        }
      }

      for id in taken {
        pay = if @pieces[id].poured_on is none { 0 } else { rate }
        @purse += pay
        @pieces[id].earned += pay
        @pieces[id].back_on = @turn + 3
      }

      _ = @desk.remove(at)
      if @is_bound() { @purse += 20 }
      @end_turn()
    }
  }

  true
}

// Each mold's turn, symbols and earnings, and whether those cover its price.
fn Model.shelf(self) -> List<(Int, List<Symbol>, Int, Bool)> {
  var shelf = List<(Int, List<Symbol>, Int, Bool)>()
  for turn in 1..=24 {
    poured = @pieces.filter(piece => piece.poured_on == turn)
    if poured.is_empty() { continue }
    earned = poured.sum(piece => piece.earned)
    shelf.push((turn, poured.map(piece => piece.symbol), earned, earned >= 5 * poured.size))
  }

  shelf
}

fn pages_graded(game: Game, grade: Grade) -> List<Int> {
  game.shop.prints.filter(print => print.grade == grade).map(print => print.page.number)
}

test "a whole game agrees with one that's played on a table" (number: BookNumber, seed: u32) {
  (dealt, kind) = (Book(number), each(Kind.ordinary, Kind.commission))
  var game = Game(dealt, kind), model = Model { kind, offers: dealt.offers, pile: dealt.pages }
  for move in careless_moves(dealt, seed, kind) {
    expect game.play(move) == model.play(move)
    expect game.shop.turn == model.turn and game.is_over() == model.is_over()
    expect game.desk() == model.desk and game.purse() == model.purse
    expect game.desk().all(page => game.shop.due_turn(page) == model.due_turns.get(page.number))
  }

  expect pages_graded(game, :sealed) == model.sealed_pages
  expect pages_graded(game, :late) == model.late_pages

  expect accounts.history(game.shop) == model.history
  expect purchases_of(game.shop)
      .map(it => (it.turn, it.symbols(), it.earnings(), it.earned_its_metal()))
    == model.shelf()
}

test "a page costs and pays what its button says" (number: BookNumber, seed: u32) {
  kind = each(Kind.ordinary, Kind.commission)
  var game = Game(Book(number), kind)
  for move in careless_moves(Book(number), seed, kind) {
    for page in game.desk() {
      var after = copy game
      _ = after.play(:carve(page.number))
      carved = game.purse() - 4 * game.shop.missing(page).size
      expect after.purse() == carved and after.play(:print(page.number))
      expect after.purse() == carved + accounts.page_pay(game.shop, page)
    }

    _ = game.play(move)
  }
}
