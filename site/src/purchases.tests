import ./helpers { mold_of, print_and_rest }

test "a later purchase is credited only when the earlier ones aren't enough" {
  var shop = Shop()
  shop.cast(mold_of("moon moon eye"))
  shop.end_turn()
  shop.cast(mold_of("moon bell"))
  print_and_rest(edit shop, "moon moon moon")
  expect purchases_of(shop).map(bought => bought.earned_its_metal()) == [false, false]

  print_and_rest(edit shop, "moon eye moon knot")
  bought = purchases_of(shop)
  expect bought.map(it => it.pieces.map(piece => piece.uses)) == [[2, 2, 1], [1, 0]]
  expect bought.map(it => (it.turn, it.cost(), it.earnings())) == [(1, 15, 15), (2, 10, 3)]
  expect bought.map(it => it.earned_its_metal()) == [true, false]
}
