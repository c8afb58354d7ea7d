import ./helpers { mold_of, page_of }

// Prints a page, carving whatever it needs, and waits for its type to come back.
fn print_and_rest(edit shop: Shop, names: Str) {
  shop.carve_missing(page_of(names))
  expect shop.print(page_of(names))
  for _ in 1..=3 { shop.end_turn() }
}

test "bronze costs 5 and is paid 3, while wood costs 4 and is paid nothing" {
  var shop = Shop()
  shop.cast(mold_of("moon moon"))
  expect purse(shop) == 140 and page_pay(shop, page_of("moon bell moon moon")) == 6
  expect page_profit(shop, page_of("moon bell moon moon")) == 6 - 8
  print_and_rest(edit shop, "moon bell moon moon")
  expect purse(shop) == 140 - 8 + 6

  // The wood is still there, so it isn't paid for again.
  print_and_rest(edit shop, "bell moon")
  expect purse(shop) == 141 and history(shop) == [150, 138, 138, 138, 141, 141, 141]
}

test "a later purchase is credited only when the earlier ones aren't enough" {
  var shop = Shop()
  shop.cast(mold_of("moon moon eye"))
  shop.end_turn()
  shop.cast(mold_of("moon bell"))
  print_and_rest(edit shop, "moon moon moon")
  expect purchases(shop).map(bought => bought.earned_its_metal()) == [false, false]

  print_and_rest(edit shop, "moon eye moon knot")
  bought = purchases(shop)
  expect bought.map(it => it.pieces.map(piece => piece.uses)) == [[2, 2, 1], [1, 0]]
  expect bought.map(it => (it.turn, it.cost(), it.earnings())) == [(1, 15, 15), (2, 10, 3)]
  expect bought.map(it => it.earned_its_metal()) == [true, false]
}

test "the bonus comes with the fifteenth page" {
  var shop = Shop()
  for _ in 1..=14 { print_and_rest(edit shop, "eye") }
  expect purse(shop) == 146
  print_and_rest(edit shop, "eye")
  expect purse(shop) == 166 and history(shop).ends_with([146, 166, 166, 166])
}
