// What there is to say about each symbol of a page: what prints it, or why nothing can yet.
import ./book { Mold, Page }
import ./shop { PieceId, Shop }
import ./symbols { Symbol }

// A place is lacking if the shop has no piece for it, or none that's back in time.
pub type Mark = bronze | wood | tied_up(turns: Int) | lacking

pub fn of_waiting(shop: Shop, page: Page) -> List<Mark> {
  // A page never waits for type that comes after the game is over.
  claim every mark in result {
    if mark is :tied_up(turns) { shop.turn + turns <= 24 }
  }

  List.filled_by(page.symbols.size, at => mark_at(shop, page, at))
}

pub fn of_piece(shop: Shop, id: PieceId) -> Mark {
  match shop.pieces[id].material {
    :bronze => :bronze
    :wood => :wood
  }
}

fn mark_at(shop: Shop, page: Page, at: Size) -> Mark {
  if shop.piece_for(page, at) is some(id) { return of_piece(shop, id) }
  has_piece = shop.look_ahead(later => later.piece_for(page, at) is not none)
  if has_piece.find(true) is some(index) { :tied_up(index + 1) } else { :lacking }
}

// A page's state in a few words. The wait assumes that nothing else is printed meanwhile.
pub fn summary(marks: [Mark]) -> Text {
  lacking = marks.count(mark => mark == :lacking)
  waits = marks.filter_map(mark => if mark is :tied_up(turns) { some(turns) } else { none })
  match (lacking, waits.max()) {
    (0, none) => "Ready"
    (0, some(turns)) => "Ready in {turns.with_noun("turn", "turns")}"
    (_, none) => "{lacking} missing"
    (_, some(_)) => "{lacking} missing, {waits.size} tied up"
  }
}

// How a page that isn't late stands for its seal, if nothing else is printed meanwhile.
pub type Seal = ready | coming(turns: Int) | needs(bronze: Int)

pub fn seal_by(shop: Shop, page: Page, due: Int) -> Seal {
  // Nobody is told to wait for a seal until the page is late.
  claim if result is :coming(turns) { 1 <= turns <= 2 and shop.turn + turns <= due }
  claim (result == :ready) == (shop.bronze_gaps(page) == 0)

  gaps = shop.bronze_gaps(page)
  if gaps == 0 { return :ready }
  later_gaps = shop.look_ahead(later => later.bronze_gaps(page), until: due)
  if later_gaps.find(0) is some(index) { return :coming(index + 1) }
  :needs(later_gaps.last() else gaps)
}

// When a page is due and how it stands for its seal, or none in an ordinary game.
pub fn deadline(shop: Shop, page: Page) -> Text? {
  due = try shop.due_turn(page)
  if shop.is_late(page) { return "Late" }
  when = if due == shop.turn { "Due now" } else { "Due turn {due}" }
  match seal_by(shop, page, due) {
    :ready => "{when} · Seal ready"
    :coming(turns) => "{when} · Seal in {turns.with_noun("turn", "turns")}"
    :needs(bronze) => "{when} · Seal needs {bronze} bronze"
  }
}

// For each piece of a mold, whether one of the pages has a use for it.
pub fn needed_pieces(shop: Shop, pages: [Page], mold: Mold) -> List<Bool> {
  List.filled_by(mold.symbols.size, at => {
    symbol = mold.symbols[at]
    pages.any(page => wanted(shop, page, symbol) > symbol.count_in(mold.symbols[..at]))
  })
}

// Bronze fills a page's gaps, and replaces its wood too if it could still be sealed.
fn wanted(shop: Shop, page: Page, symbol: Symbol) -> Int {
  if shop.kind == :ordinary or shop.is_late(page) { return shop.shortage(page, symbol) }
  bronze = shop.free_pieces(symbol).count(id => shop.pieces[id].material == :bronze)
  symbol.count_in(page.symbols) - bronze
}
