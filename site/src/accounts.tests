import ./helpers { mold_of, page_of, print_and_rest }

test "bronze costs 5 and is paid 3, while wood costs 4 and is paid nothing" {
  var shop = Shop()
  shop.cast(mold_of("moon moon"))
  expect purse(shop) == 140 and page_pay(shop, page_of("moon bell moon moon")) == 6
  expect page_profit(shop, page_of("moon bell moon moon")) == 6 - 8
  print_and_rest(edit shop, "moon bell moon moon")
  expect purse(shop) == 140 - 8 + 6

  // The wood is still there, so it isn't paid for again.
  print_and_rest(edit shop, "bell moon")
  expect purse(shop) == 141 and history(shop) == [150, 138, 138, 138, 141, 141, 141]
}

test "the bonus comes with the fifteenth page" {
  var shop = Shop()
  for _ in 1..=14 { print_and_rest(edit shop, "eye") }
  expect purse(shop) == 146
  print_and_rest(edit shop, "eye")
  expect purse(shop) == 166 and history(shop).ends_with([146, 166, 166, 166])
}
