import ./book { Book, BookNumber }
import ./helpers { is_near, page_of }

// Of the eight ways for three coins to fall, four have at least two heads.
expect is_near(chance_of_at_least(2, 3, 0.5), 0.5)
expect is_near(chance_of_at_least(1, 2, 0.1), 0.19)
expect chance_of_at_least(4, 3, 0.5) == 0.0

test "four sightings and twelve halves make ten" {
  forecast = Forecast([page_of("moon moon"), page_of("bell moon")])
  expect is_near(forecast.share(:moon), 0.35) and is_near(forecast.share(:bell), 0.15)
  expect is_near(forecast.share(:eye), 0.05)
  expect forecast.unseen().size == 10 and is_near(forecast.unseen_share(), 0.5)
  expect forecast.ranking()[..3] == [Symbol.moon, Symbol.bell, Symbol.gate]
  expect is_near(forecast.chance_of_needing(:moon, 2, pages: 1), 0.35 * 0.35)
}

test "the shares add up to one" (pages: List<Page>) {
  forecast = Forecast(pages)
  expect is_near(Symbol.all.sum(symbol => forecast.share(symbol)), 1.0)
}

test "the chance of a need agrees with writing out the pages a symbol at a time" {
  forecast = Forecast([page_of("moon moon eye moon"), page_of("bell moon")])
  (symbol, share) = each((Symbol.moon, 4.5 / 12.0), (Symbol.gate, 0.5 / 12.0))
  pages = each(1..=3)

  // The chance of having written the symbol at least so many times. The usual page has three.
  var at_least = List.filled_by(11, copies => if copies == 0 { 1.0 } else { 0.0 })
  for _ in 0..3 * pages {
    for copies in reverse 1..11 {
      at_least[copies] = share * at_least[copies - 1] + (1.0 - share) * at_least[copies]
    }
  }

  for copies, chance in at_least {
    expect is_near(forecast.chance_of_needing(symbol, copies, pages), chance)
  }
}

test "every symbol might be needed, and one that's seen more often is likelier to be" (
  number: BookNumber,
) {
  book = Book(number)
  for arrived in [0, 3, 9, 15] {
    forecast = Forecast(book.sample + book.pages[..arrived].list())
    ranking = forecast.ranking()
    counts = ranking.map(symbol => symbol.count_in(forecast.text))
    chances = ranking.map(symbol => forecast.chance_of_needing(symbol, 2, pages: 3))
    for at in 1..12 {
      expect counts[at - 1] >= counts[at] and chances[at] > 0.0
      expect (counts[at - 1] > counts[at]) == (chances[at - 1] > chances[at])
    }
  }
}

test "what's to come is rounded only at the end, and a half goes up" {
  // Moon's share is 0.35, Bell's 0.15 and Eye's 0.05, and the average page has two symbols.
  forecast = Forecast([page_of("moon moon"), page_of("bell moon")])
  expect [1, 2, 5, 15].map(pages => forecast.expected(:moon, pages)) == [1, 1, 4, 11]
  expect [1, 2, 5, 15].map(pages => forecast.expected(:bell, pages)) == [0, 1, 2, 5]
  expect [4, 5, 14, 15].map(pages => forecast.expected(:eye, pages)) == [0, 1, 1, 2]
}

test "she says that none are to come only when no page is" {
  forecast = Forecast([page_of("moon moon"), page_of("bell moon")])
  expect forecast.outlook(:eye, pages: 5) == "1 to come"
  expect forecast.outlook(:eye, pages: 4) == "almost none to come"
  expect forecast.outlook(:bell, pages: 1) == "almost none to come"
  expect Symbol.all.all(symbol => forecast.outlook(symbol, pages: 0) == "none to come")
}
