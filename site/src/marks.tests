import ./helpers { mold_of, page_of }

expect summary([:bronze, :wood]) == "Ready"
expect summary([:tied_up(2), :tied_up(1)]) == "Ready in 2 turns"
expect summary([:lacking, :bronze]) == "1 missing"
expect summary([:lacking, :tied_up(2), :lacking]) == "2 missing, 1 tied up"

test "repeats take the free pieces, then those that come back soonest, and then go without" {
  var shop = Shop()
  shop.carve_missing(page_of("moon"))
  shop.cast(mold_of("moon moon moon"))
  for _ in 1..=2 {
    expect shop.print(page_of("moon"))
    shop.end_turn()
  }

  expected: List<Mark> = [:bronze, :wood, :tied_up(1), :tied_up(2), :lacking]
  expect of_waiting(shop, page_of("moon moon moon moon moon")) == expected
}

test "only as many pieces are needed as one page is short of" {
  var shop = Shop()
  shop.cast(mold_of("moon"))
  pages = [page_of("moon moon"), page_of("bell moon moon")]
  expect needed_pieces(shop, pages, mold_of("moon moon eye bell")) == [true, false, false, true]
}
