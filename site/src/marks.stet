// What there is to say about each symbol of a page: what prints it, or why nothing can yet.
import ./book { Mold, Page }
import ./shop { PieceId, Shop, turns_tied_up }

// A place is lacking if the shop has no piece for it, or none that's back in time.
pub type Mark = bronze | wood | tied_up(turns: Int) | lacking

pub fn of_waiting(shop: Shop, page: Page) -> List<Mark> {
  // A page never waits for type that comes after the game is over.
  claim every mark in result {
    if mark is :tied_up(turns) { shop.turn + turns <= 24 }
  }

  List.filled_by(page.symbols.size, at => mark_at(shop, page, at))
}

pub fn of_piece(shop: Shop, id: PieceId) -> Mark {
  match shop.pieces[id].material {
    :bronze => :bronze
    :wood => :wood
  }
}

fn mark_at(shop: Shop, page: Page, at: Size) -> Mark {
  if shop.piece_for(page, at) is some(id) { return of_piece(shop, id) }
  var later = copy shop
  for turns in 1..=turns_tied_up {
    if not shop.has_time_for(turns) { break }
    later.end_turn()
    if later.piece_for(page, at) is not none { return :tied_up(turns) }
  }

  :lacking
}

// A page's state in a few words. The wait assumes that nothing else is printed meanwhile.
pub fn summary(marks: [Mark]) -> Text {
  lacking = marks.count(mark => mark == :lacking)
  waits = marks.filter_map(mark => if mark is :tied_up(turns) { some(turns) } else { none })
  match (lacking, waits.max()) {
    (0, none) => "Ready"
    (0, some(turns)) => "Ready in {turns.with_noun("turn", "turns")}"
    (_, none) => "{lacking} missing"
    (_, some(_)) => "{lacking} missing, {waits.size} tied up"
  }
}

// For each piece of a mold, whether it would fill a gap on one of the pages.
pub fn needed_pieces(shop: Shop, pages: [Page], mold: Mold) -> List<Bool> {
  List.filled_by(mold.symbols.size, at => {
    symbol = mold.symbols[at]
    pages.any(page => shop.shortage(page, symbol) > symbol.count_in(mold.symbols[..at]))
  })
}
