// Everything in a game that's left to chance. It all follows from the book's number, so two people
// who play the same book get the same pages and the same molds, whatever they choose.
import random { Rng }
import ./schedule { last_turn }
import ./symbols { Symbol }

pub const book_count = 9999
pub const sample_count = 3
pub const page_count = 15
pub const shortest_page = 6
pub const longest_page = 12
const molds_per_offer = 4

// How often the symbols are written, in percent. Each book deals these out in its own order.
const frequencies = [28.0, 19.0, 13.0, 10.0, 8.0, 6.0, 5.0, 4.0, 3.0, 2.0, 1.0, 1.0]

pub type BookNumber = Int where 1 <= it <= book_count, "Choose a number from 1 to 9999."

pub data Page { key number: Int, symbols: List<Symbol> }

// A mold is poured whole, and casts one piece for each of its symbols.
pub data Mold { symbols: List<Symbol> }

// The sample is only for reading. There's an offer for each turn.
pub data Book { sample: List<Page>, pages: List<Page>, offers: List<List<Mold>> }

pub fn Book.is_numbered(self) -> Bool {
  claim result == every at, page in @pages { page.number == at + 1 }

  for at, page in @pages {
    if page.number != at + 1 { return false }
  }

  true
}

pub fn Book.new(number: BookNumber) -> Book {
  claim result.sample.size == 3 and result.pages.size == 15 and result.offers.size == 24
  claim result.is_numbered()

  var rng = random.new(number)
  var ranking = Symbol.all.map(symbol => symbol)
  rng.shuffle(edit ranking)

  sample = write_pages(edit rng, ranking, sample_count)
  pages = write_pages(edit rng, ranking, page_count)
  sampled = sample.flat_map(page => page.symbols)
  offers = List.filled_by(last_turn, _ => make_offer(edit rng, sampled))
  Book { sample, pages, offers }
}

fn write_pages(edit rng: Rng, ranking: [Symbol], count: Size) -> List<Page> {
  List.filled_by(count, index => {
    length = rng.between(shortest_page, longest_page)
    symbols =
      List.filled_by(length, _ => ranking[rng.weighted(frequencies) else panic("no weights")])
    Page { number: index + 1, symbols }
  })
}

// An offer has one mold of each size from two pieces to five, so there's always a cheap choice.
fn make_offer(edit rng: Rng, sampled: [Symbol]) -> List<Mold> {
  List.filled_by(molds_per_offer, index => make_mold(edit rng, sampled, index + 2))
}

// The mold maker takes half of his symbols from the sample, and the rest from the whole script.
// That makes common symbols easier to buy, and gives away nothing about the pages to come.
fn make_mold(edit rng: Rng, sampled: [Symbol], size: Size) -> Mold {
  var symbols = List<Symbol>()
  while symbols.size < size {
    choice = if rng.chance(0.5) { rng.choice(sampled) } else { rng.choice(Symbol.all) }
    copies = min(rng.between(1, 2), size - symbols.size)
    symbols.grow_by(copies, choice else panic("the sample is empty"))
  }

  Mold { symbols: symbols.sorted_by(symbol => Int(symbol)) }
}
