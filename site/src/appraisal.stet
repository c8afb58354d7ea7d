// What the advisor thinks a mold is worth. She knows only what the player does.
import ./accounts { bronze_price, carving_price, page_pay, page_profit }
import ./book { Mold, Page }
import ./forecast { Forecast }
import ./game { Game }
import ./schedule { turns_tied_up }
import ./shop { Material, Shop }
import ./symbols { Symbol }
import ./terms { Grade }

// A piece can print only one page in each run of this many. The desk is one run.
const run_length = turns_tied_up + 1

// The coins that she expects a mold to gain by the end of the book, after paying for it.
pub fn appraise(game: Game, mold: Mold) -> Int {
  // Every piece is appraised from exactly the pages that the player has seen.
  claim before piece_gain(_, forecast, _, _, _) { forecast == Forecast(game.seen_pages()) }

  // She counts the pages to come piece by piece, and as a rule the desk with them. But a seal hangs
  // on a whole page, and a last page can wait for its type without holding up another.
  gain = if game.shop.kind == :commission or game.pages_left() == 1 {
    F64(gain_by_pages(game, mold)) + gain_by_pieces(game, mold, desk: [])
  } else {
    gain_by_pieces(game, mold, desk: game.desk())
  }

  gain.round().to_int() else panic("a gain is a small number")
}

// Piece by piece

// What a mold's pieces would gain from these pages and those to come, less their price.
fn gain_by_pieces(game: Game, mold: Mold, desk: [Page]) -> F64 {
  forecast = Forecast(game.seen_pages())
  var gain = 0.0
  for at, symbol in mold.symbols {
    gain += piece_gain(game, forecast, desk, symbol, extra: symbol.count_in(mold.symbols[..=at]))
  }

  gain
}

// What the shop would gain from its first extra piece of a symbol, or its second, and so on. The
// piece is paid whenever the other bronze runs out, and saves a carving if the wood ever does too.
fn piece_gain(game: Game, forecast: Forecast, desk: [Page], symbol: Symbol, extra: Int) -> F64 {
  uses = runs_short(game, forecast, desk, symbol, [:bronze], extra)
  carvings = min(runs_short(game, forecast, desk, symbol, [:bronze, :wood], extra), 1.0)

  // In a book that can't be finished, no page has to be carved for.
  saving = if game.can_be_finished() { carvings * F64(carving_price) } else { 0.0 }

  // She hopes to seal the pages of a commission that are still to come.
  grade: Grade = if game.shop.kind == :commission { :sealed } else { :ordinary }
  uses * F64(grade.rate) + saving - F64(bronze_price)
}

// How many runs of pages she expects to need at least `extra` more of a symbol than the shop has in
// these materials. She can count the desk, and for the others she has the forecast.
fn runs_short(
  game: Game,
  forecast: Forecast,
  desk: [Page],
  symbol: Symbol,
  materials: [Material],
  extra: Int,
) -> F64 {
  owned = materials.sum(material => game.shop.owned(symbol, material))
  copies = owned + extra
  to_come = unread_runs_needing(game, forecast, symbol, copies)
  if desk.is_empty() { return to_come }
  free = game.shop.free_pieces(symbol).count(id => materials.has(game.shop.pieces[id].material))
  is_desk_short = desk_demand(game, desk, symbol, tied_up: owned - free) >= copies
  if is_desk_short { to_come + 1.0 } else { to_come }
}

// How many runs she expects to need so many copies, of the unread pages that there's time to print.
fn unread_runs_needing(game: Game, forecast: Forecast, symbol: Symbol, copies: Int) -> F64 {
  unread = min(game.pages_left(), game.printing_turns_left()) - game.desk().size
  if unread <= 0 { return 0.0 }
  pages = min(unread, run_length)
  forecast.chance_of_needing(symbol, copies, pages) * F64(unread) / F64(pages)
}

// The pieces that it takes to print any one page on the desk now, or all that there's time for.
fn desk_demand(game: Game, desk: [Page], symbol: Symbol, tied_up: Int) -> Int {
  needs = desk.map(page => symbol.count_in(page.symbols)).sorted()
  max(tied_up + (needs.last() else 0), needs.last_items(game.printing_turns_left()).sum())
}

// Page by page

// What a mold adds to the desk, with each page on its best turn. The desk is one run, so she counts
// only the page that the mold helps most. In a book that can't be finished she prints what pays
// best, so she counts only what it adds to the best pay.
fn gain_by_pages(game: Game, mold: Mold) -> Int {
  var poured = copy game.shop
  poured.cast(mold)
  desk = game.desk()
  if not game.can_be_finished() { return best_pay(poured, desk) - best_pay(game.shop, desk) }
  desk.map(page => best_profit(poured, page) - best_profit(game.shop, page)).max() else 0
}

fn best_profit(shop: Shop, page: Page) -> Int {
  best_in_time(shop, later => page_profit(later, page))
}

fn best_pay(shop: Shop, pages: [Page]) -> Int {
  pages.map(page => best_in_time(shop, later => page_pay(later, page))).max() else 0
}

// The most that something comes to, now or as the shop's type comes back.
fn best_in_time(shop: Shop, value: fn(Shop) -> Int) -> Int {
  now = value(shop)
  max(now, shop.look_ahead(value).max() else now)
}
