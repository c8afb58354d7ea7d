import ./helpers { is_near, page_of }

// Of the eight ways for three coins to fall, four have at least two heads.
expect is_near(chance_of_at_least(2, 3, 0.5), 0.5)
expect is_near(chance_of_at_least(1, 2, 0.1), 0.19)
expect chance_of_at_least(4, 3, 0.5) == 0.0

test "four sightings and twelve halves make ten" {
  forecast = Forecast([page_of("moon moon"), page_of("bell moon")])
  expect is_near(forecast.share(:moon), 0.35) and is_near(forecast.share(:bell), 0.15)
  expect is_near(forecast.share(:eye), 0.05)
  expect forecast.unseen().size == 10 and is_near(forecast.unseen_share(), 0.5)
  expect forecast.ranking()[..3] == [Symbol.moon, Symbol.bell, Symbol.gate]
  expect is_near(forecast.chance_of_needing(:moon, 2, pages: 1), 0.35 * 0.35)
}

test "the shares add up to one" (pages: List<Page>) {
  forecast = Forecast(pages)
  expect is_near(Symbol.all.sum(symbol => forecast.share(symbol)), 1.0)
}
