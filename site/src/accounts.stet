// The money. It's all worked out from the shop's pieces and prints, so there's no running total.
// The claims write out the prices, so that they don't depend on the constants that the code uses.
import ./book
import ./shop { Material, Piece, PieceId, Print, Shop, are_distinct }
import ./symbols { Symbol }
import ./terms { Grade }

pub const starting_purse = 150
pub const bronze_price = 5
pub const carving_price = 4
pub const binding_bonus = 20

pub fn piece_count(shop: Shop, material: Material) -> Size {
  shop.pieces.count(piece => piece.material == material)
}

table price(material: Material) -> Int {
  :bronze => bronze_price
  :wood   => carving_price
}

pub fn costs(shop: Shop, material: Material) -> Int {
  claim result
    == (if material == :bronze { 5 } else { 4 })
      * shop.pieces.count(piece => piece.material == material)

  piece_count(shop, material) * price(material)
}

pub fn takings(shop: Shop) -> Int {
  claim result == shop.prints.sum(print => pay_of(print, shop.pieces))

  shop.prints.sum(print => pay_for(shop, print.pieces, print.grade))
}

// How many pages have a grade, and what they paid.
pub fn graded(shop: Shop, grade: Grade) -> (Size, Int) {
  claim result.0 == shop.prints.count(print => print.grade == grade)
  claim result.1 == takings_from(shop.prints, shop.pieces, grade)

  prints = shop.prints.filter(print => print.grade == grade)
  (prints.size, prints.sum(print => pay_for(shop, print.pieces, grade)))
}

spec fn takings_from(prints: [Print], owned: [Piece], grade: Grade) -> Int {
  prints.sum(print => if print.grade == grade { pay_of(print, owned) } else { 0 })
}

// The statement's lines leave out no page's pay, and count none twice.
pub proof fn the_grades_add_up(prints: [Print], owned: [Piece]) {
  claim prints.sum(print => pay_of(print, owned))
    == takings_from(prints, owned, :ordinary)
      + takings_from(prints, owned, :sealed)
      + takings_from(prints, owned, :with_wood)
      + takings_from(prints, owned, :late)
}

pub fn bonus(shop: Shop) -> Int {
  if shop.prints.size == book.page_count { binding_bonus } else { 0 }
}

// How many of a page's symbols were printed from bronze.
pub spec fn in_bronze(used: [PieceId], owned: [Piece]) -> Int {
  used.count(id => id < owned.size and owned[id].material == :bronze)
}

// What so many symbols in bronze pay, on a page of this grade.
spec fn bronze_pay(grade: Grade, count: Int) -> Int {
  match grade {
    :sealed => 5 * count
    :ordinary | :with_wood => 3 * count
    :late => count
  }
}

pub spec fn pay_of(print: Print, owned: [Piece]) -> Int {
  bronze_pay(print.grade, in_bronze(print.pieces, owned))
}

pub spec fn coins(shop: Shop) -> Int {
  150
    + shop.prints.sum(print => pay_of(print, shop.pieces))
    + (if shop.prints.size == 15 { 20 } else { 0 })
    - 5 * shop.pieces.count(piece => piece.material == :bronze)
    - 4 * shop.pieces.count(piece => piece.material == :wood)
}

pub fn purse(shop: Shop) -> Int {
  claim result == coins(shop)

  starting_purse + takings(shop) + bonus(shop) - costs(shop, :bronze) - costs(shop, :wood)
}

// New wood costs its price, and doesn't change what earlier pages were paid.
pub proof fn wood_costs_its_price(earlier: Shop, later: Shop) {
  require later.prints == earlier.prints, later.pieces.starts_with(earlier.pieces)
  require every piece in later.pieces[earlier.pieces.size..] { piece.material == :wood }
  claim coins(later) == coins(earlier) - 4 * (later.pieces.size - earlier.pieces.size)

  spec added = later.pieces[earlier.pieces.size..]
  prove added.count(piece => piece.material == :bronze) == 0
}

// What the latest print brought in.
pub spec fn last_pay(shop: Shop) -> Int {
  print = shop.prints.last() else return 0
  pay_of(print, shop.pieces) + (if shop.prints.size == 15 { 20 } else { 0 })
}

pub proof fn a_print_adds_its_pay(earlier: Shop, later: Shop) {
  require later.pieces == earlier.pieces, later.prints.starts_with(earlier.prints)
  require later.prints.size == earlier.prints.size + 1, later.prints.size <= 15
  claim coins(later) == coins(earlier) + last_pay(later)
}

// The purse at the start, and after each turn that has ended.
pub fn history(shop: Shop) -> List<Int> {
  List.filled_by(shop.turn, turn => purse_after(shop, turn))
}

fn purse_after(shop: Shop, turn: Int) -> Int {
  later_prints = shop.prints.filter(print => print.turn > turn)
  later_pieces = shop.pieces.filter(piece => piece.made_on > turn)
  later_bonus = if later_prints.is_empty() { 0 } else { bonus(shop) }
  earned_since = later_prints.sum(print => pay_for(shop, print.pieces, print.grade)) + later_bonus
  purse(shop) - earned_since + later_pieces.sum(piece => price(piece.material))
}

pub fn mold_price(mold: book.Mold) -> Int { mold.symbols.size * bronze_price }

pub fn wood_price(missing: [Symbol]) -> Int { missing.size * carving_price }

pub fn pay_for(shop: Shop, pieces: [PieceId], grade: Grade) -> Int {
  pieces.count(id => shop.pieces[id].material == :bronze) * grade.rate
}

// What a page would pay if it were printed now, with anything that's missing carved in wood.
pub fn page_pay(shop: Shop, page: book.Page) -> Int {
  claim result == pay_due(shop, page)

  pieces = List.filled_by(page.symbols.size, at => shop.piece_for(page, at))
  binds_the_book = shop.prints.size + 1 == book.page_count
  pay = pay_for(shop, pieces.filter_map(id => id), shop.grade_for(page))
  pay + (if binds_the_book { binding_bonus } else { 0 })
}

// What a page would add to the purse if it were printed now, after paying for its wood.
pub fn page_profit(shop: Shop, page: book.Page) -> Int {
  claim result == pay_due(shop, page) - 4 * shop.missing(page).size

  page_pay(shop, page) - wood_price(shop.missing(page))
}

pub spec fn pay_due(shop: Shop, page: book.Page) -> Int {
  bronze_pay(shop.grade_for(page), bronze_places(shop, page, page.symbols.size))
    + (if shop.prints.size == 14 { 20 } else { 0 })
}

// How many of a page's first `count` symbols would be printed from bronze.
spec fn bronze_places(shop: Shop, page: book.Page, count: Size) -> Int {
  range_list(0, count).count(
    at => shop.piece_for(page, at) is some(id)
      and id < shop.pieces.size
      and shop.pieces[id].material == :bronze
  )
}

pub proof fn a_print_fills_its_bronze_places(shop: Shop, page: book.Page, used: [PieceId]) {
  require used.size <= page.symbols.size, every at, id in used { shop.piece_for(page, at) == id }
  claim in_bronze(used, shop.pieces) == bronze_places(shop, page, used.size)

  if not used.is_empty() {
    a_print_fills_its_bronze_places(shop, page, used[..used.size - 1])
  }
}

// A piece of bronze, how many pages it has printed, and what they paid for it.
pub data Service { id: PieceId, symbol: Symbol, uses: Size, earned: Int }

// A mold that was poured. A turn has at most one, so the turn tells them apart.
pub data Purchase { key turn: Int, pieces: List<Service> }

pub fn Purchase.symbols(self) -> List<Symbol> { @pieces.map(piece => piece.symbol) }

pub fn Purchase.has(self, id: PieceId) -> Bool { @pieces.any(piece => piece.id == id) }

// The numbers of the pages that any of its pieces printed, lowest first.
pub fn Purchase.pages(self, shop: Shop) -> List<Int> {
  claim every at in 1..result.size { result[at - 1] <= result[at] }
  claim every number: Int {
    result.has(number) == any print in shop.prints {
      print.page.number == number and any piece in @pieces { print.pieces.has(piece.id) }
    }
  }

  served = shop.prints.filter(print => print.pieces.any(id => @has(id)))
  served.map(print => print.page.number).sorted()
}

pub fn Purchase.cost(self) -> Int {
  claim result == 5 * @pieces.size

  @pieces.size * bronze_price
}

pub fn Purchase.earnings(self) -> Int {
  claim result == profit_of(@pieces) + 5 * @pieces.size

  @pieces.sum(piece => piece.earned)
}

pub spec fn profit_of(pieces: [Service]) -> Int {
  pieces.sum(piece => piece.earned) - 5 * pieces.size
}

pub fn Purchase.profit(self) -> Int {
  claim result == profit_of(@pieces)

  @earnings() - @cost()
}

pub fn Purchase.earned_its_metal(self) -> Bool {
  claim result == (profit_of(@pieces) >= 0)

  @profit() >= 0
}

pub fn purchases(shop: Shop) -> List<Purchase> {
  // With the wood and the bonus, the purchases account for every coin.
  claim coins(shop)
    == 150
      + result.sum(purchase => profit_of(purchase.pieces))
      - 4 * shop.pieces.count(piece => piece.material == :wood)
      + (if shop.prints.size == 15 { 20 } else { 0 })

  // None is credited with another's work, or with wood's.
  claim every purchase in result {
    every service in purchase.pieces { is_credited_fairly(shop, purchase.turn, service) }
  }

  // Each turn's bronze is listed, whole and once.
  claim every piece in shop.pieces {
    piece.material == :wood or any purchase in result { purchase.turn == piece.made_on }
  }

  claim every at, purchase in result {
    purchase.pieces.map(service => Int(service.id))
        == poured_on(shop, purchase.turn, shop.pieces.size)
      and every earlier in 0..at { result[earlier].turn != purchase.turn }
  }

  var by_turn = Map<Int, List<Service>>()
  for id, piece in shop.pieces {
    invariant by_turn.values().sum(pieces => profit_of(pieces))
      == shop.prints.sum(print => pay_of(print, shop.pieces[..id]))
        - 5 * shop.pieces[..id].count(it => it.material == :bronze)
    invariant every turn, pieces in by_turn {
      every service in pieces { is_credited_fairly(shop, turn, service) }
    }

    invariant every earlier in 0..id {
      shop.pieces[earlier].material == :wood or by_turn.has(shop.pieces[earlier].made_on)
    }

    invariant every turn, pieces in by_turn {
      pieces.map(service => Int(service.id)) == poured_on(shop, turn, id)
    }

    proof a_piece_adds_its_pay(shop.prints, shop.pieces, id)
    if piece.material == :wood { continue }
    uses = shop.prints.count(print => print.pieces.has(id))
    earned = shop.prints.sum(print => if print.pieces.has(id) { print.grade.rate } else { 0 })
    service = Service { id, symbol: piece.symbol, uses, earned }
    by_turn.get_or_insert(piece.made_on, []).push(service)
  }

  by_turn.map((turn, pieces) => Purchase { turn, pieces })
}

// Those of the first `count` pieces that were cast on a turn.
spec fn poured_on(shop: Shop, turn: Int, count: Int) -> [Int] {
  range_list(0, count).filter(
    id => shop.pieces.get(id) is some(piece) and piece.material == :bronze and piece.made_on == turn
  )
}

spec fn is_credited_fairly(shop: Shop, turn: Int, service: Service) -> Bool {
  shop.pieces.get(service.id) is some(piece)
    and piece.material == :bronze
    and piece.made_on == turn
    and piece.symbol == service.symbol
    and service.uses == shop.prints.count(print => print.pieces.has(service.id))
    and service.earned == credit_for(shop.prints, service.id)
}

// One symbol's pay from each page that a piece printed.
spec fn credit_for(prints: [Print], id: PieceId) -> Int {
  prints.sum(print => bronze_pay(print.grade, Int(print.pieces.has(id))))
}

// The purse counts pay by page, and the shelf counts it by piece. They agree because no piece
// stands twice on a page.
proof fn a_piece_adds_its_pay(prints: [Print], owned: [Piece], id: PieceId) {
  require id < owned.size, every print in prints { are_distinct(print.pieces) }
  claim prints.sum(print => pay_of(print, owned[..id + 1]))
    == prints.sum(print => pay_of(print, owned[..id]))
      + (if owned[id].material == :bronze { credit_for(prints, id) } else { 0 })

  if prints.last() is some(last) {
    a_piece_adds_its_pay(prints[..prints.size - 1], owned, id)
    a_piece_stands_once(last.pieces, owned, id)
  }
}

proof fn a_piece_stands_once(used: [PieceId], owned: [Piece], id: PieceId) {
  require id < owned.size, are_distinct(used)
  claim in_bronze(used, owned[..id + 1])
    == in_bronze(used, owned[..id]) + Int(owned[id].material == :bronze and used.has(id))

  if not used.is_empty() { a_piece_stands_once(used[..used.size - 1], owned, id) }
}
