expect frequencies.size == Symbol.all.size
expect Book(1) == Book(1) and Book(1).pages != Book(2).pages

test "a book has a sample, fifteen numbered pages and an offer for each turn" (number: BookNumber) {
  book = Book(number)
  expect book.sample.size == 3
  expect book.pages.map(page => page.number) == List.filled_by(15, index => index + 1)
  expect (book.sample + book.pages).all(page => 6 <= page.symbols.size <= 12)
  expect book.offers.size == 24
  expect book.offers.all(offer => offer.map(mold => mold.symbols.size) == [2, 3, 4, 5])
}

test "a book has both common and rare symbols" {
  text = Book(each(1, 2, 3, 1377, 9999)).pages.flat_map(page => page.symbols)
  counts = Symbol.all.map(symbol => symbol.count_in(text)).sorted()
  expect counts[0] <= 2 and counts[11] >= 25
}
