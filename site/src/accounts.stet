// The purse. It's all worked out from the shop's pieces and prints, so there's no running total.
// The claims write out the prices, so that they don't depend on the constants that the code uses.
import ./book
import ./shop { Material, Piece, PieceId, Print, Shop }
import ./symbols { Symbol }
import ./terms { Grade }

pub const starting_purse = 150
pub const bronze_price = 5
pub const carving_price = 4
pub const binding_bonus = 20

pub fn piece_count(shop: Shop, material: Material) -> Size {
  shop.pieces.count(piece => piece.material == material)
}

table price(material: Material) -> Int {
  :bronze => bronze_price
  :wood   => carving_price
}

pub fn costs(shop: Shop, material: Material) -> Int {
  claim result
    == (if material == :bronze { 5 } else { 4 })
      * shop.pieces.count(piece => piece.material == material)

  piece_count(shop, material) * price(material)
}

pub fn takings(shop: Shop) -> Int {
  claim result == shop.prints.sum(print => pay_of(print, shop.pieces))

  shop.prints.sum(print => pay_for(shop, print.pieces, print.grade))
}

// How many pages have a grade, and what they paid.
pub fn graded(shop: Shop, grade: Grade) -> (Size, Int) {
  claim result.0 == shop.prints.count(print => print.grade == grade)
  claim result.1 == takings_from(shop.prints, shop.pieces, grade)

  prints = shop.prints.filter(print => print.grade == grade)
  (prints.size, prints.sum(print => pay_for(shop, print.pieces, grade)))
}

spec fn takings_from(prints: [Print], owned: [Piece], grade: Grade) -> Int {
  prints.sum(print => if print.grade == grade { pay_of(print, owned) } else { 0 })
}

// The statement's lines leave out no page's pay, and count none twice.
pub proof fn the_grades_add_up(prints: [Print], owned: [Piece]) {
  claim prints.sum(print => pay_of(print, owned))
    == takings_from(prints, owned, :ordinary)
      + takings_from(prints, owned, :sealed)
      + takings_from(prints, owned, :with_wood)
      + takings_from(prints, owned, :late)
}

pub fn bonus(shop: Shop) -> Int {
  if shop.prints.size == book.page_count { binding_bonus } else { 0 }
}

// How many of a page's symbols were printed from bronze.
pub spec fn in_bronze(used: [PieceId], owned: [Piece]) -> Int {
  used.count(id => id < owned.size and owned[id].material == :bronze)
}

// What so many symbols in bronze pay, on a page of this grade.
pub spec fn bronze_pay(grade: Grade, count: Int) -> Int {
  match grade {
    :sealed => 5 * count
    :ordinary | :with_wood => 3 * count
    :late => count
  }
}

pub spec fn pay_of(print: Print, owned: [Piece]) -> Int {
  bronze_pay(print.grade, in_bronze(print.pieces, owned))
}

pub spec fn coins(shop: Shop) -> Int {
  150
    + shop.prints.sum(print => pay_of(print, shop.pieces))
    + (if shop.prints.size == 15 { 20 } else { 0 })
    - 5 * shop.pieces.count(piece => piece.material == :bronze)
    - 4 * shop.pieces.count(piece => piece.material == :wood)
}

pub fn purse(shop: Shop) -> Int {
  claim result == coins(shop)

  starting_purse + takings(shop) + bonus(shop) - costs(shop, :bronze) - costs(shop, :wood)
}

// New wood costs its price, and doesn't change what earlier pages were paid.
pub proof fn wood_costs_its_price(earlier: Shop, later: Shop) {
  require later.prints == earlier.prints, later.pieces.starts_with(earlier.pieces)
  require every piece in later.pieces[earlier.pieces.size..] { piece.material == :wood }
  claim coins(later) == coins(earlier) - 4 * (later.pieces.size - earlier.pieces.size)

  spec added = later.pieces[earlier.pieces.size..]
  prove added.count(piece => piece.material == :bronze) == 0
}

// What the latest print brought in.
pub spec fn last_pay(shop: Shop) -> Int {
  print = shop.prints.last() else return 0
  pay_of(print, shop.pieces) + (if shop.prints.size == 15 { 20 } else { 0 })
}

pub proof fn a_print_adds_its_pay(earlier: Shop, later: Shop) {
  require later.pieces == earlier.pieces, later.prints.starts_with(earlier.prints)
  require later.prints.size == earlier.prints.size + 1, later.prints.size <= 15
  claim coins(later) == coins(earlier) + last_pay(later)
}

// The purse at the start, and after each turn that has ended.
pub fn history(shop: Shop) -> List<Int> {
  List.filled_by(shop.turn, turn => purse_after(shop, turn))
}

fn purse_after(shop: Shop, turn: Int) -> Int {
  later_prints = shop.prints.filter(print => print.turn > turn)
  later_pieces = shop.pieces.filter(piece => piece.made_on > turn)
  later_bonus = if later_prints.is_empty() { 0 } else { bonus(shop) }
  earned_since = later_prints.sum(print => pay_for(shop, print.pieces, print.grade)) + later_bonus
  purse(shop) - earned_since + later_pieces.sum(piece => price(piece.material))
}

pub fn mold_price(mold: book.Mold) -> Int { mold.symbols.size * bronze_price }

pub fn wood_price(missing: [Symbol]) -> Int { missing.size * carving_price }

pub fn pay_for(shop: Shop, pieces: [PieceId], grade: Grade) -> Int {
  pieces.count(id => shop.pieces[id].material == :bronze) * grade.rate
}

// What a page would pay if it were printed now, with anything that's missing carved in wood.
pub fn page_pay(shop: Shop, page: book.Page) -> Int {
  claim result == pay_due(shop, page)

  pieces = List.filled_by(page.symbols.size, at => shop.piece_for(page, at))
  binds_the_book = shop.prints.size + 1 == book.page_count
  pay = pay_for(shop, pieces.filter_map(id => id), shop.grade_for(page))
  pay + (if binds_the_book { binding_bonus } else { 0 })
}

// What a page would add to the purse if it were printed now, after paying for its wood.
pub fn page_profit(shop: Shop, page: book.Page) -> Int {
  claim result == pay_due(shop, page) - 4 * shop.missing(page).size

  page_pay(shop, page) - wood_price(shop.missing(page))
}

pub spec fn pay_due(shop: Shop, page: book.Page) -> Int {
  bronze_pay(shop.grade_for(page), bronze_places(shop, page, page.symbols.size))
    + (if shop.prints.size == 14 { 20 } else { 0 })
}

// How many of a page's first `count` symbols would be printed from bronze.
spec fn bronze_places(shop: Shop, page: book.Page, count: Size) -> Int {
  range_list(0, count).count(
    at => shop.piece_for(page, at) is some(id)
      and id < shop.pieces.size
      and shop.pieces[id].material == :bronze
  )
}

pub proof fn a_print_fills_its_bronze_places(shop: Shop, page: book.Page, used: [PieceId]) {
  require used.size <= page.symbols.size, every at, id in used { shop.piece_for(page, at) == id }
  claim in_bronze(used, shop.pieces) == bronze_places(shop, page, used.size)

  if not used.is_empty() {
    a_print_fills_its_bronze_places(shop, page, used[..used.size - 1])
  }
}
