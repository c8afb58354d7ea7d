// The advisor's estimate of how common each symbol is. She adds half a sighting to every symbol, so
// one that hasn't appeared keeps a chance, which shrinks as she reads more.
import ./book { Page }
import ./symbols { Symbol }

pub type Forecast { pub readonly text: List<Symbol>, pub readonly page_count: Size }

pub fn Forecast.new(pages: [Page]) -> Forecast {
  claim result.text == pages.flat_map(page => page.symbols) and result.page_count == pages.size

  Forecast { text: pages.flat_map(page => page.symbols), page_count: pages.size }
}

pub fn Forecast.sightings(self, symbol: Symbol) -> Size { symbol.count_in(@text) }

// Weights are counted in half sightings, which keeps them whole.
fn Forecast.weight(self, symbol: Symbol) -> Int { 2 * @sightings(symbol) + 1 }

fn Forecast.total_weight(self) -> Int { 2 * @text.size + Symbol.all.size }

// The chance that a symbol on a page to come is this one.
pub fn Forecast.share(self, symbol: Symbol) -> F64 {
  // No symbol is ever ruled out.
  claim result > 0.0

  // It's the symbol's sightings and a half, out of all the sightings and twelve halves.
  claim (result - (F64(@text.count_of(symbol)) + 0.5) / (F64(@text.size) + 6.0)).abs() <= 1e-12

  F64(@weight(symbol)) / F64(@total_weight())
}

// A symbol that has been seen more often than another always gets more weight.
pub proof fn more_sightings_weigh_more(forecast: Forecast, a: Symbol, b: Symbol) {
  claim (forecast.text.count_of(a) > forecast.text.count_of(b))
    == (forecast.weight(a) > forecast.weight(b))
}

// The same goes for the share, which is what's shown and used. It needs a limit, since an F64
// can't tell huge counts apart, but a book and its sample have at most 216 symbols.
pub proof fn more_sightings_get_a_larger_share(forecast: Forecast, a: Symbol, b: Symbol) {
  require forecast.text.size <= 1_000_000

  spec lead = forecast.text.count_of(a) - forecast.text.count_of(b)
  claim if lead > 0 { forecast.share(a) > forecast.share(b) }
  claim if lead == 0 { forecast.share(a) == forecast.share(b) }
}

pub fn Forecast.unseen(self) -> List<Symbol> {
  claim every symbol: Symbol { result.has(symbol) == not @text.has(symbol) }

  Symbol.all.filter(symbol => not @text.has(symbol))
}

pub fn Forecast.unseen_share(self) -> F64 { @unseen().sum(symbol => @share(symbol)) }

// Every symbol, starting with the commonest.
pub fn Forecast.ranking(self) -> List<Symbol> { Symbol.all.sorted_by(symbol => -@weight(symbol)) }

// How many of a symbol she expects on so many pages of the average length, to the nearest whole
// number. It's worked out in whole numbers, since an F64 can fall just short of an exact half.
fn Forecast.expected(self, symbol: Symbol, pages: Int) -> Int {
  require @page_count > 0, pages >= 0

  // Her share, times the pages, times their average length, is `above / below`. That's at most a
  // half under the result, and less than a half over it.
  spec above = (2 * @text.count_of(symbol) + 1) * pages * @text.size
  spec below = (2 * @text.size + 12) * @page_count
  claim (2 * result - 1) * below <= 2 * above < (2 * result + 1) * below

  numerator = @weight(symbol) * pages * @text.size
  denominator = @total_weight() * @page_count
  (2 * numerator + denominator) / (2 * denominator)
}

// What she expects, in words. She rules out no symbol while there's a page that could hold it.
pub fn Forecast.outlook(self, symbol: Symbol, pages: Int) -> Text {
  claim (result == "none to come") == (pages == 0)
  claim if pages > 0 {
    count = @expected(symbol, pages)
    result == if count > 0 { "{count} to come" } else { "almost none to come" }
  }

  if pages == 0 { return "none to come" }
  count = @expected(symbol, pages)
  if count == 0 { "almost none to come" } else { "{count} to come" }
}

// The chance that so many pages of the usual length have at least `copies` of a symbol among them.
pub fn Forecast.chance_of_needing(self, symbol: Symbol, copies: Int, pages: Int) -> F64 {
  claim before chance_of_at_least(wanted, _, chance) {
    wanted == copies and identical(chance, @share(symbol))
  }

  length = pages * @text.size / max(@page_count, 1)
  chance_of_at_least(copies, length, @share(symbol))
}

// The upper tail of the binomial distribution.
fn chance_of_at_least(wanted: Int, tries: Int, chance: F64) -> F64 {
  var exactly = (1.0 - chance).pow(F64(tries)), total = 0.0
  for hits in 0..=tries {
    if hits >= wanted { total += exactly }
    exactly *= F64(tries - hits) / F64(hits + 1) * chance / (1.0 - chance)
  }

  total
}
