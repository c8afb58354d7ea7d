// How the advisor would play. She pours the mold that she values most, if it gains anything. Else
// she picks a page, and then decides whether to wait with it. She knows only what the player does.
import ./accounts { page_pay, page_profit }
import ./appraisal { appraise }
import ./book { Mold, Page }
import ./game { Game, Move }
import ./marks
import ./shop { Shop }
import ./terms { Grade }

pub type Advice = pour(mold: Int) | carve(page: Int, reason: Reason) | print(page: Int) | wait

// Why she'd go ahead with a page on this turn.
pub type Reason = not_worth_waiting | no_turn_to_spare | pays_its_way

pub fn advise(game: Game) -> Advice {
  if best_mold(game) is some(index) { :pour(index) } else { advise_on_desk(game) }
}

fn advise_on_desk(game: Game) -> Advice {
  page = best_page(game) else return :wait
  reason = reason_to_go_ahead(game, page) else return :wait
  if game.shop.can_print(page) { :print(page.number) } else { :carve(page.number, reason) }
}

// The move that follows her advice.
pub fn next_move(game: Game) -> Move {
  // Playing on in a copy of the game would show her the pages to come.
  claim Game.play never called

  // She carves at a loss only for the sake of a book that can still be finished, and never on the
  // last turn.
  spec must_pay = game.pages_left() > 25 - game.shop.turn or game.shop.turn == 24
  claim if result is :carve(number) and must_pay {
    any page in game.desk() {
      page.number == number
        and 4 * game.shop.missing(page).size <= accounts.pay_due(game.shop, page)
    }
  }

  match advise(game) {
    :pour(index) => :cast(index)
    :carve(number, _) => :carve(number)
    :print(number) => :print(number)
    :wait => :wait
  }
}

// The game as it would end if she took it over.
pub fn play_out(take game: Game) -> Game {
  while game.play(next_move(game)) {}
  game
}

// Which mold

// The mold that she would pour, or none if she expects no gain from any that can be poured. On the
// last turn, a mold's gain is no use if it only makes a losing page lose less.
pub fn best_mold(game: Game) -> Int? {
  gains = game.offer().map(mold => if game.can_cast(mold) { appraise(game, mold) } else { 0 })
  best = try gains.find_max_by(gain => gain)
  if gains[best] <= 0 { return none }
  if game.shop.is_last_turn() and not is_repaid_at_once(game, game.offer()[best]) { return none }
  best
}

fn is_repaid_at_once(game: Game, mold: Mold) -> Bool {
  var poured = copy game.shop
  poured.cast(mold)
  game.desk().any(page => page_profit(poured, page) >= accounts.mold_price(mold))
}

// Which page

// The page that she would print next, or none if the desk is empty. Of equals, it's the oldest.
fn best_page(game: Game) -> Page? {
  (shop, desk) = (game.shop, game.desk())
  if not game.can_be_finished() { return desk.max_by(page => page_profit(shop, page)) }
  match shop.kind {
    :ordinary => desk.min_by(page => loss_to_wood(shop, page))
    :commission => desk.min_by(page => place_in_line(shop, page))
  }
}

// How far a page falls short of what it would bring if it were all in bronze.
fn loss_to_wood(shop: Shop, page: Page) -> Int {
  page.symbols.size * Grade.ordinary.rate - page_profit(shop, page)
}

// The page whose pay would gain least by waiting goes first, and of equals, a sealed one. So one
// that's about to be late is hurried, and one whose seal is on its way is kept back. Carving
// changes none of that, so she prints the page that she carved for.
fn place_in_line(shop: Shop, page: Page) -> (Int, Bool) {
  (gain_by_waiting(shop, later => page_pay(later, page)), shop.grade_for(page) != :sealed)
}

// What the best of the turns ahead would add to something, which is less than nothing for a page
// that's about to be late. The last turn has none ahead, and so no gain.
fn gain_by_waiting(shop: Shop, value: fn(Shop) -> Int) -> Int {
  best_later = shop.look_ahead(value).max() else return 0
  best_later - value(shop)
}

// Now or later

// Why she would go ahead with her page on this turn, or none if she would wait.
fn reason_to_go_ahead(game: Game, page: Page) -> Reason? {
  shop = game.shop

  // She may lose on a page for the sake of the book, but on the last turn nothing can make that up.
  if shop.is_last_turn() and page_profit(shop, page) < 0 { return none }
  match game.pace() {
    :turns_to_spare(_) if is_worth_a_spare_turn(game, page) => none
    :turns_to_spare(_) => :not_worth_waiting
    :none_to_spare => :no_turn_to_spare
    :too_few_turns if is_seal_coming(shop, page) or page_profit(shop, page) < 0 => none
    :too_few_turns => :pays_its_way
  }
}

// In an ordinary book she'd rather wait than carve, and she holds a page that's ready only if it's
// the last. In a commission, where pages fall due, she waits only for type that's coming back.
fn is_worth_a_spare_turn(game: Game, page: Page) -> Bool {
  shop = game.shop
  match shop.kind {
    :ordinary => not shop.can_print(page) or (game.pages_left() == 1 and pays_to_wait(shop, page))
    :commission => pays_to_wait(shop, page)
  }
}

fn pays_to_wait(shop: Shop, page: Page) -> Bool {
  claim every later: Shop {
    if is_after_waiting(later, shop) and page_profit(later, page) > page_profit(shop, page) {
      result
    }
  }

  gain_by_waiting(shop, later => page_profit(later, page)) > 0
}

fn is_seal_coming(shop: Shop, page: Page) -> Bool {
  shop.due_turn(page) is some(due) and marks.seal_by(shop, page, due) is :coming(_)
}

// Proofs about her play

// If she pours on turn 24, a page then pays for both the mold and any wood that it still needs.
pub proof fn a_last_mold_is_repaid(game: Game, index: Int, poured: Shop) {
  require game.shop.turn == 24, next_move(game) == :cast(index)
  require game.offer().get(index) is some(mold) and poured.has_added_mold(game.shop, mold)
  require poured.turn == 24, poured.prints == game.shop.prints, poured.kind == game.shop.kind

  spec price = 5 * game.offer()[index].symbols.size
  claim any page in game.desk() {
    price + 4 * poured.missing(page).size <= accounts.pay_due(poured, page)
  }
}

// She never prints a last page, or carves for it, if waiting for type would make it bring more.
pub proof fn a_last_page_is_not_hurried(game: Game, number: Int, later: Shop) {
  require game.pages_left() == 1,
    next_move(game) == :print(number) or next_move(game) == :carve(number)
  require is_after_waiting(later, game.shop)

  claim any page in game.desk() {
    page.number == number
      and accounts.pay_due(later, page) - 4 * later.missing(page).size
        <= accounts.pay_due(game.shop, page) - 4 * game.shop.missing(page).size
  }
}

// Whether `later` is the same shop after waiting, on a turn that the game still has.
spec fn is_after_waiting(later: Shop, shop: Shop) -> Bool {
  later.kind == shop.kind
    and later.pieces == shop.pieces
    and later.prints == shop.prints
    and 1 <= later.turn - shop.turn <= 2
    and later.turn <= 24
}
