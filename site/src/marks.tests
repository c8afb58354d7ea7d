import ./book { Book, BookNumber }
import ./game { Game }
import ./helpers { careless_moves, carve_and_print, mold_of, page_of }
import ./terms { Kind }

expect summary([:bronze, :wood]) == "Ready"
expect summary([:tied_up(2), :tied_up(1)]) == "Ready in 2 turns"
expect summary([:lacking, :bronze]) == "1 missing"
expect summary([:lacking, :tied_up(2), :lacking]) == "2 missing, 1 tied up"

test "repeats take the free pieces, then those that come back soonest, and then go without" {
  var shop = Shop()
  shop.carve_missing(page_of("moon"))
  shop.cast(mold_of("moon moon moon"))
  for _ in 1..=2 {
    expect shop.print(page_of("moon"))
    shop.end_turn()
  }

  expected: List<Mark> = [:bronze, :wood, :tied_up(1), :tied_up(2), :lacking]
  expect of_waiting(shop, page_of("moon moon moon moon moon")) == expected
}

test "only as many pieces are needed as one page is short of" {
  var shop = Shop()
  shop.cast(mold_of("moon"))
  pages = [page_of("moon moon"), page_of("bell moon moon")]
  expect needed_pieces(shop, pages, mold_of("moon moon eye bell")) == [true, false, false, true]
}

test "bronze is needed in place of wood only on a commission's page that isn't late" {
  (kind, turn, needed) =
    each((Kind.commission, 10, 2), (Kind.commission, 11, 1), (Kind.ordinary, 10, 1))
  var shop = Shop(kind)
  shop.cast(mold_of("moon"))
  shop.carve_missing(page_of("moon moon"))
  while shop.turn < turn { shop.end_turn() }
  expect needed_pieces(shop, [page_of("moon moon moon")], mold_of("moon moon moon"))
    == List.filled_by(3, at => at < needed)
}

// What a page's line should say, found by printing the page now and after each wait.
fn tried_deadline(take game: Game, page: Page) -> Text {
  start = game.shop.turn
  var waits_to_seal = List<Int>(), last_on_time: (Int, Int)? = none
  while not game.is_over() {
    var printed = copy game
    carve_and_print(edit printed, page.number)
    print = printed.shop.prints[game.shop.prints.size]
    if print.grade == :late { break }
    if print.grade == :sealed { waits_to_seal.push(print.turn - start) }
    wood = print.pieces.count(id => printed.shop.pieces[id].material == :wood)
    last_on_time = (print.turn, wood)
    expect game.play(:wait)
  }

  (due, wood) = last_on_time else return "Late"
  seal = match waits_to_seal.first() {
    some(0) => "ready"
    some(1) => "in 1 turn"
    some(turns) => "in {turns} turns"
    none => "needs {wood} bronze"
  }

  if due == start { "Due now · Seal {seal}" } else { "Due turn {due} · Seal {seal}" }
}

test "a page's line promises just what waiting and printing would bring" (
  number: BookNumber,
  seed: u32,
) {
  var game = Game(Book(number), :commission)
  for move in careless_moves(Book(number), seed, :commission) {
    if not game.play(move) or game.is_over() { continue }
    for page in game.desk() {
      expect deadline(game.shop, page) == tried_deadline(game, page)
    }
  }
}
