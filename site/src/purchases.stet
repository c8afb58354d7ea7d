// The molds that were poured, and what each has earned, for the shelf. The claims write out the
// prices, so that they don't depend on the constants that the code uses.
import ./accounts { bronze_pay, bronze_price, coins, in_bronze, pay_of }
import ./shop { Piece, PieceId, Print, Shop, are_distinct }
import ./symbols { Symbol }

// A piece of bronze, how many pages it has printed, and what they paid for it.
pub data Service { id: PieceId, symbol: Symbol, uses: Size, earned: Int }

// A mold that was poured. A turn has at most one, so the turn tells them apart.
pub data Purchase { key turn: Int, pieces: List<Service> }

pub fn Purchase.symbols(self) -> List<Symbol> { @pieces.map(piece => piece.symbol) }

pub fn Purchase.has(self, id: PieceId) -> Bool { @pieces.any(piece => piece.id == id) }

// The numbers of the pages that any of its pieces printed, lowest first.
pub fn Purchase.pages(self, shop: Shop) -> List<Int> {
  claim every at in 1..result.size { result[at - 1] <= result[at] }
  claim every number: Int {
    result.has(number) == any print in shop.prints {
      print.page.number == number and any piece in @pieces { print.pieces.has(piece.id) }
    }
  }

  served = shop.prints.filter(print => print.pieces.any(id => @has(id)))
  served.map(print => print.page.number).sorted()
}

pub fn Purchase.cost(self) -> Int {
  claim result == 5 * @pieces.size

  @pieces.size * bronze_price
}

pub fn Purchase.earnings(self) -> Int {
  claim result == profit_of(@pieces) + 5 * @pieces.size

  @pieces.sum(piece => piece.earned)
}

pub spec fn profit_of(pieces: [Service]) -> Int {
  pieces.sum(piece => piece.earned) - 5 * pieces.size
}

pub fn Purchase.profit(self) -> Int {
  claim result == profit_of(@pieces)

  @earnings() - @cost()
}

pub fn Purchase.earned_its_metal(self) -> Bool {
  claim result == (profit_of(@pieces) >= 0)

  @profit() >= 0
}

pub fn purchases_of(shop: Shop) -> List<Purchase> {
  // With the wood and the bonus, the purchases account for every coin.
  claim coins(shop)
    == 150
      + result.sum(purchase => profit_of(purchase.pieces))
      - 4 * shop.pieces.count(piece => piece.material == :wood)
      + (if shop.prints.size == 15 { 20 } else { 0 })

  // None is credited with another's work, or with wood's.
  claim every purchase in result {
    every service in purchase.pieces { is_credited_fairly(shop, purchase.turn, service) }
  }

  // Each turn's bronze is listed, whole and once.
  claim every piece in shop.pieces {
    piece.material == :wood or any purchase in result { purchase.turn == piece.made_on }
  }

  claim every at, purchase in result {
    purchase.pieces.map(service => Int(service.id))
        == poured_on(shop, purchase.turn, shop.pieces.size)
      and every earlier in 0..at { result[earlier].turn != purchase.turn }
  }

  var by_turn = Map<Int, List<Service>>()
  for id, piece in shop.pieces {
    invariant by_turn.values().sum(pieces => profit_of(pieces))
      == shop.prints.sum(print => pay_of(print, shop.pieces[..id]))
        - 5 * shop.pieces[..id].count(it => it.material == :bronze)
    invariant every turn, pieces in by_turn {
      every service in pieces { is_credited_fairly(shop, turn, service) }
    }

    invariant every earlier in 0..id {
      shop.pieces[earlier].material == :wood or by_turn.has(shop.pieces[earlier].made_on)
    }

    invariant every turn, pieces in by_turn {
      pieces.map(service => Int(service.id)) == poured_on(shop, turn, id)
    }

    proof a_piece_adds_its_pay(shop.prints, shop.pieces, id)
    if piece.material == :wood { continue }
    uses = shop.prints.count(print => print.pieces.has(id))
    earned = shop.prints.sum(print => if print.pieces.has(id) { print.grade.rate } else { 0 })
    service = Service { id, symbol: piece.symbol, uses, earned }
    by_turn.get_or_insert(piece.made_on, []).push(service)
  }

  by_turn.map((turn, pieces) => Purchase { turn, pieces })
}

// Those of the first `count` pieces that were cast on a turn.
spec fn poured_on(shop: Shop, turn: Int, count: Int) -> [Int] {
  range_list(0, count).filter(
    id => shop.pieces.get(id) is some(piece) and piece.material == :bronze and piece.made_on == turn
  )
}

spec fn is_credited_fairly(shop: Shop, turn: Int, service: Service) -> Bool {
  shop.pieces.get(service.id) is some(piece)
    and piece.material == :bronze
    and piece.made_on == turn
    and piece.symbol == service.symbol
    and service.uses == shop.prints.count(print => print.pieces.has(service.id))
    and service.earned == credit_for(shop.prints, service.id)
}

// One symbol's pay from each page that a piece printed.
spec fn credit_for(prints: [Print], id: PieceId) -> Int {
  prints.sum(print => bronze_pay(print.grade, Int(print.pieces.has(id))))
}

// The purse counts pay by page, and the shelf counts it by piece. They agree because no piece
// stands twice on a page.
proof fn a_piece_adds_its_pay(prints: [Print], owned: [Piece], id: PieceId) {
  require id < owned.size, every print in prints { are_distinct(print.pieces) }
  claim prints.sum(print => pay_of(print, owned[..id + 1]))
    == prints.sum(print => pay_of(print, owned[..id]))
      + (if owned[id].material == :bronze { credit_for(prints, id) } else { 0 })

  if prints.last() is some(last) {
    a_piece_adds_its_pay(prints[..prints.size - 1], owned, id)
    a_piece_stands_once(last.pieces, owned, id)
  }
}

proof fn a_piece_stands_once(used: [PieceId], owned: [Piece], id: PieceId) {
  require id < owned.size, are_distinct(used)
  claim in_bronze(used, owned[..id + 1])
    == in_bronze(used, owned[..id]) + Int(owned[id].material == :bronze and used.has(id))

  if not used.is_empty() { a_piece_stands_once(used[..used.size - 1], owned, id) }
}
