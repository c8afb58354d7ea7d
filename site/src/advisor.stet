// How the advisor would play. She knows only what the player does.
import ./accounts { page_profit }
import ./appraisal { appraise }
import ./book { Mold, Page }
import ./game { Game, Move }
import ./marks
import ./shop { Shop }
import ./terms { Grade }

// The mold that she would pour, or none if she expects no gain from any that can be poured. On the
// last turn, a mold's gain is no use if it only makes a losing page lose less.
pub fn best_mold(game: Game) -> Int? {
  gains = game.offer().map(mold => if game.can_cast(mold) { appraise(game, mold) } else { 0 })
  best = try gains.find_max_by(gain => gain)
  if gains[best] <= 0 { return none }
  if game.shop.is_last_turn() and not is_repaid_at_once(game, game.offer()[best]) { return none }
  best
}

fn is_repaid_at_once(game: Game, mold: Mold) -> Bool {
  var poured = copy game.shop
  poured.cast(mold)
  game.desk().any(page => page_profit(poured, page) >= accounts.mold_price(mold))
}

// While an ordinary book can be finished, she prints the page that loses least to wood, and spends
// a spare turn if even that needs carving, or if it's the last and would gain by waiting. Once a
// book of either kind can't be, and on the last turn, she prints only what pays.
pub fn next_move(game: Game) -> Move {
  // Playing on in a copy of the game would show her the pages to come.
  claim Game.play never called

  // She carves at a loss only for the sake of a book that can still be finished, and never on the
  // last turn.
  spec must_pay = game.pages_left() > 25 - game.shop.turn or game.shop.turn == 24
  claim if result is :carve(number) and must_pay {
    any page in game.desk() {
      page.number == number
        and 4 * game.shop.missing(page).size <= accounts.pay_due(game.shop, page)
    }
  }

  if best_mold(game) is some(index) { return :cast(index) }
  if game.shop.is_last_turn() or not game.can_be_finished() { return print_what_pays(game) }
  if game.shop.kind == :commission { return mind_seals(game) }
  desk = game.desk()
  page = desk.min_by(waiting => loss_to_wood(game, waiting)) else return :wait
  if game.pages_left() == 1 and pays_to_wait(game.shop, page) { return :wait }
  if game.shop.can_print(page) { return :print(page.number) }
  if game.pace() is :turns_to_spare(_) { :wait } else { :carve(page.number) }
}

// If she pours on turn 24, a page then pays for both the mold and any wood that it still needs.
pub proof fn a_last_mold_is_repaid(game: Game, index: Int, poured: Shop) {
  require game.shop.turn == 24, next_move(game) == :cast(index)
  require game.offer().get(index) is some(mold) and poured.has_added_mold(game.shop, mold)
  require poured.turn == 24, poured.prints == game.shop.prints, poured.kind == game.shop.kind

  spec price = 5 * game.offer()[index].symbols.size
  claim any page in game.desk() {
    price + 4 * poured.missing(page).size <= accounts.pay_due(poured, page)
  }
}

// She never prints a last page, or carves for it, if waiting for type would make it bring more.
pub proof fn a_last_page_is_not_hurried(game: Game, number: Int, later: Shop) {
  require game.pages_left() == 1,
    next_move(game) == :print(number) or next_move(game) == :carve(number)
  require is_after_waiting(later, game.shop)

  claim any page in game.desk() {
    page.number == number
      and accounts.pay_due(later, page) - 4 * later.missing(page).size
        <= accounts.pay_due(game.shop, page) - 4 * game.shop.missing(page).size
  }
}

fn loss_to_wood(game: Game, page: Page) -> Int {
  page.symbols.size * Grade.ordinary.rate - page_profit(game.shop, page)
}

// In a commission, she takes the page whose pay would gain least by waiting. So one that's about to
// be late goes first, and one whose seal is on its way is kept back. Of equals, she takes a sealed
// page, and then the oldest. Carving changes none of that, so she prints the page that she carved
// for.
fn mind_seals(game: Game) -> Move {
  (shop, desk) = (game.shop, game.desk())
  page = desk.min_by(it => {
    gain = gain_by_waiting(shop, later => accounts.page_pay(later, it))
    (gain, shop.grade_for(it) != :sealed)
  }) else return :wait

  has_spare_turn = game.pace() is :turns_to_spare(_)
  if has_spare_turn and pays_to_wait(shop, page) { return :wait }
  if shop.can_print(page) { :print(page.number) } else { :carve(page.number) }
}

// Whether `later` is the same shop after waiting, on a turn that the game still has.
spec fn is_after_waiting(later: Shop, shop: Shop) -> Bool {
  later.kind == shop.kind
    and later.pieces == shop.pieces
    and later.prints == shop.prints
    and 1 <= later.turn - shop.turn <= 2
    and later.turn <= 24
}

fn pays_to_wait(shop: Shop, page: Page) -> Bool {
  claim every later: Shop {
    if is_after_waiting(later, shop) and page_profit(later, page) > page_profit(shop, page) {
      result
    }
  }

  gain_by_waiting(shop, later => page_profit(later, page)) > 0
}

// What the best of the turns ahead would add to something, which is less than nothing for a page
// that's about to be late. The last turn has none ahead, and so no gain.
fn gain_by_waiting(shop: Shop, value: fn(Shop) -> Int) -> Int {
  best_later = shop.look_ahead(value).max() else return 0
  best_later - value(shop)
}

fn print_what_pays(game: Game) -> Move {
  desk = game.desk()
  page = desk.max_by(waiting => page_profit(game.shop, waiting)) else return :wait
  if is_seal_coming(game.shop, page) { return :wait }
  if game.shop.can_print(page) { return :print(page.number) }
  if page_profit(game.shop, page) >= 0 { :carve(page.number) } else { :wait }
}

fn is_seal_coming(shop: Shop, page: Page) -> Bool {
  shop.due_turn(page) is some(due) and marks.seal_by(shop, page, due) is :coming(_)
}

// The game as it would end if she took it over.
pub fn play_out(take game: Game) -> Game {
  while game.play(next_move(game)) {}
  game
}
