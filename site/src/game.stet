// The order of play. A turn allows one mold and one page, and printing or waiting ends it. The
// claims write out the rules' numbers, so that they don't depend on the constants that the code
// uses.
import json { Json }
import ./accounts
import ./book { Book, Mold, Page, page_count }
import ./schedule { desk_size, last_turn, stocking_turns }
import ./shop { Print, Shop }
import ./symbols { Symbol }
import ./terms { Kind }

pub type Move = cast(mold: Int) | carve(page: Int) | print(page: Int) | wait
pub Move is Json

// The book is private, so that nobody can read ahead in a Game. The advisor is given nothing else.
pub type Game { book: Book, pub readonly shop: Shop }
  claim 1 <= @shop.turn <= 25
  // No piece is dated ahead, so a turn begins with nothing poured and nothing to take back.
  claim every piece in @shop.pieces { piece.made_on <= @shop.turn }
  // The bonus goes by the count of prints, so a sixteenth page would take it back.
  claim @book.pages.size <= 15
  // Pages are known by their numbers.
  claim every at, page in @book.pages { page.number == at + 1 }
  // A page is printed only once it has arrived, and never again.
  claim every at, print in @shop.prints {
    6 < print.turn < @shop.turn
      and print.page.number <= at + 3
      and @book.pages.get(print.page.number - 1) == print.page
  }
  claim every later, print in @shop.prints {
    every earlier in 0..later { @shop.prints[earlier].page.number != print.page.number }
  }
  claim every print in @shop.prints { is_graded_fairly(@shop, print) }

// A page is sealed exactly when it's printed all in bronze by its due turn, and late exactly when
// it's printed after. An ordinary game's pages are neither.
spec fn is_graded_fairly(shop: Shop, print: Print) -> Bool {
  if shop.kind == :ordinary { return print.grade == :ordinary }
  due = shop.due_turn(print.page) else return false
  is_all_bronze = every id in print.pieces {
    id < shop.pieces.size and shop.pieces[id].material == :bronze
  }

  print.grade != :ordinary
    and (print.grade == :sealed) == (print.turn <= due and is_all_bronze)
    and (print.grade == :late) == (print.turn > due)
}

pub fn Game.new(take book: Book, kind: Kind = :ordinary) -> Game {
  require book.is_numbered(), book.pages.size <= page_count
  claim result.book == old book and result.shop == Shop(kind)

  Game { book, shop: Shop(kind) }
}

pub fn Game.is_stocking(self) -> Bool { @shop.turn <= stocking_turns }

pub fn Game.pages_left(self) -> Int { @book.pages.size - @shop.prints.size }

// The turns on which a page could still be printed, including this one.
pub fn Game.printing_turns_left(self) -> Int { last_turn - max(@shop.turn - 1, stocking_turns) }

// How the turns that are left compare with the pages, each of which takes one.
pub type Pace = turns_to_spare(Int) | none_to_spare | too_few_turns

pub fn Game.pace(self) -> Pace {
  spare = @printing_turns_left() - @pages_left()
  if spare > 0 {
    :turns_to_spare(spare)
  } else if spare == 0 {
    :none_to_spare
  } else {
    :too_few_turns
  }
}

pub fn Game.can_be_finished(self) -> Bool { @pace() != :too_few_turns }

pub fn Game.is_over(self) -> Bool {
  claim result == (@shop.prints.size >= @book.pages.size or @shop.turn > 24)

  @pages_left() <= 0 or @shop.turn > last_turn
}

pub fn Game.purse(self) -> Int {
  claim result == @coins()

  accounts.purse(@shop)
}

pub spec fn Game.coins(self) -> Int { accounts.coins(@shop) }

pub fn Game.sample(self) -> List<Page> { @book.sample }

// The book is opened only when the game is over.
pub fn Game.whole_text(self) -> List<Symbol>? {
  claim (result is none) == not @is_over()

  if not @is_over() { return none }
  @book.pages.flat_map(page => page.symbols)
}

pub fn Game.offer(self) -> List<Mold> {
  claim every at, offer in @book.offers {
    if @shop.turn == at + 1 { result == offer }
  }

  @book.offers.get(@shop.turn - 1) else []
}

fn Game.arrived_pages(self) -> List<Page> {
  if @is_stocking() { return [] }
  @book.pages.first_items(@shop.prints.size + desk_size).list()
}

pub fn Game.seen_pages(self) -> List<Page> {
  // Three pages arrive on turn 7, and then one for each that's printed.
  spec arrived = if @shop.turn < 7 { 0 } else { min(3 + @shop.prints.size, @book.pages.size) }
  claim result == @book.sample + @book.pages[..arrived]

  // The advisor neither reads ahead nor forgets: she has the sample, the shelf and the desk.
  claim every page: Page {
    result.has(page)
      == (@sample().has(page)
        or @desk().has(page)
        or any print in @shop.prints { print.page == page })
  }

  @book.sample + @arrived_pages()
}

// The pages that could still reach the desk. A print brings one, on the turn after it.
pub fn Game.pages_to_come(self) -> Int {
  // They're those that haven't reached the desk, but no more than the turns left after this one.
  spec unread = @book.sample.size + @book.pages.size - @seen_pages().size
  claim result == if @shop.turn >= 24 { 0 } else { min(unread, 24 - @shop.turn) }

  // None is counted that couldn't arrive by turn 24, with a print on every turn from 7 to 23.
  spec most_prints = @shop.prints.size + max(24 - max(@shop.turn, 7), 0)
  claim result <= unread and @book.pages.size - unread + result <= 3 + most_prints

  turns_after_this = max(last_turn - @shop.turn, 0)
  min(@book.pages.size - @arrived_pages().size, turns_after_this)
}

// The pages that are waiting to be printed.
pub fn Game.desk(self) -> List<Page> {
  // In a commission, every page is due between turns 10 and 24. In an ordinary game, none is due.
  claim every page in result {
    if @shop.kind == :commission {
      @shop.due_turn(page) is some(due) and 10 <= due <= 24
    } else {
      @shop.due_turn(page) is none
    }
  }

  claim every page: Page {
    result.has(page)
      == (@shop.turn >= 7
        and @book.pages.has(page)
        and page.number <= 3 + @shop.prints.size
        and every print in @shop.prints { print.page.number != page.number })
  }

  @arrived_pages().filter(page => @shop.prints.all(print => print.page.number != page.number))
}

// The bronze that has been cast on this turn.
pub fn Game.poured(self) -> List<Symbol> {
  cast = @shop.pieces.filter(piece => piece.material == :bronze and piece.made_on == @shop.turn)
  cast.map(piece => piece.symbol)
}

pub fn Game.has_cast(self) -> Bool {
  claim result
    == any piece in @shop.pieces { piece.material == :bronze and piece.made_on == @shop.turn }

  not @poured().is_empty()
}

pub fn Game.can_cast(self, mold: Mold) -> Bool {
  not @has_cast() and accounts.mold_price(mold) <= @purse()
}

// Pouring and carving reveal nothing, so they can be taken back until the turn ends.
pub fn Game.can_take_back(self) -> Bool { @shop.pieces.any(piece => piece.made_on == @shop.turn) }

// Returns false if the move isn't allowed. The claims about every move come first, and then those
// about each kind of move.
pub fn Game.play(edit self, move: Move) -> Bool {
  spec had = old @coins()

  // No move changes the book or the kind of game, and one that's refused changes nothing.
  claim @book == old @book and @shop.kind == old @shop.kind
  claim result or @shop == old @shop
  claim result or @coins() == had

  // No move loses a piece or rewrites a print, and time only goes forward, a turn at a time.
  claim @shop.pieces.starts_with(old @shop.pieces) and @shop.prints.starts_with(old @shop.prints)
  claim 0 <= @shop.turn - old @shop.turn <= 1

  // Only printing adds a print, and no page is paid for twice.
  claim @shop.prints.size == old @shop.prints.size + Int(result and move is :print(_))
  claim every added in @shop.prints[old @shop.prints.size..] {
    every earlier in old @shop.prints { earlier.page.number != added.page.number }
  }

  // In a commission, a page is due three turns after its first on the desk, or on turn 24 if that's
  // sooner. That turn never moves.
  claim every page in @desk() {
    if @shop.kind == :commission and not (old @desk()).has(page) {
      @shop.due_turn(page) == min(@shop.turn + 3, 24)
    }
  }

  claim every page: Page {
    if (old @shop).due_turn(page) is some(due) { @shop.due_turn(page) == due }
  }

  // Pouring is allowed once a turn, if the purse covers the mold. It adds just that mold's pieces,
  // never leaves a debt, and ends only the first six turns.
  claim if move is :cast(index) {
    result
      == (not old @is_over()
        and not old @has_cast()
        and (old @offer()).get(index) is some(mold)
        and 5 * mold.symbols.size <= had)
  }

  claim if result and move is :cast(index) {
    (old @offer()).get(index) is some(mold) and @shop.has_added_mold(old @shop, mold)
  }

  claim if result and move is :cast(_) {
    @coins() >= 0 and @coins() == had - 5 * (@shop.pieces.size - old @shop.pieces.size)
  }

  claim if result and move is :cast(_) { @shop.turn == old @shop.turn + Int(old @shop.turn <= 6) }

  // Carving is allowed for any page on the desk that's short, whatever is in the purse. It adds
  // just what the page lacks, always costs what `missing` promised, and ends no turn.
  claim if move is :carve(number) {
    result
      == (not old @is_over()
        and old @waiting_page(number) is some(page)
        and not (old @shop).can_print(page))
  }

  claim if result and move is :carve(number) {
    old @waiting_page(number) is some(page) and @shop.has_carved_for(old @shop, page)
  }

  claim if result and move is :carve(_) {
    @coins() < had and @coins() == had - 4 * (@shop.pieces.size - old @shop.pieces.size)
  }

  claim if result and move is :carve(number) and old @waiting_page(number) is some(page) {
    @coins() == had - 4 * (old @shop).missing(page).size
  }

  claim if move is :carve(_) { @shop.turn == old @shop.turn }

  // Printing is allowed for any page on the desk that has its type, which is tied up from this
  // turn. It adds no type, pays for just the bronze, as `page_pay` promised, and ends the turn.
  claim if move is :print(number) {
    result
      == (not old @is_over()
        and old @waiting_page(number) is some(page)
        and (old @shop).can_print(page))
  }

  claim if result and move is :print(number) {
    @shop.prints.last() is some(print)
      and print.page.number == number
      and (old @desk()).has(print.page)
      and print.turn == old @shop.turn
  }

  claim if move is :print(_) { @shop.pieces == old @shop.pieces }
  claim if result and move is :print(_) { @coins() == had + accounts.last_pay(@shop) }
  claim if result and move is :print(number) and old @waiting_page(number) is some(page) {
    @coins() == had + accounts.pay_due(old @shop, page)
  }

  claim if result and move is :print(_) { @shop.turn == old @shop.turn + 1 }

  // Waiting is allowed until the game is over, so nobody is ever stuck. It only ends the turn.
  claim if move == :wait { result == not old @is_over() }
  claim if move == :wait { @shop.pieces == old @shop.pieces and @coins() == had }
  claim if result and move == :wait { @shop.turn == old @shop.turn + 1 }

  if @is_over() { return false }
  match move {
    :cast(index) => @cast(index)
    :carve(number) => @carve(number)
    :print(number) => @print(number)
    :wait => {
      @shop.end_turn()
      true
    }
  }
}

fn Game.cast(edit self, index: Int) -> Bool {
  offer = @offer()
  mold = offer.get(index) else return false
  if not @can_cast(mold) { return false }
  @shop.cast(mold)
  if @is_stocking() { @shop.end_turn() }
  true
}

// The carver gives credit, so an empty purse never keeps a page from being printed.
fn Game.carve(edit self, number: Int) -> Bool {
  claim @coins() == old @coins() - 4 * (@shop.pieces.size - old @shop.pieces.size)
  claim result == (@shop.pieces.size > old @shop.pieces.size)

  page = @waiting_page(number) else return false
  if @shop.can_print(page) { return false }
  @shop.carve_missing(page)
  proof accounts.wood_costs_its_price(old @shop, @shop)
  true
}

fn Game.print(edit self, number: Int) -> Bool {
  proved require not @is_over()
  claim if result { @coins() == old @coins() + accounts.last_pay(@shop) }
  claim if result and old @waiting_page(number) is some(page) {
    accounts.last_pay(@shop) == accounts.pay_due(old @shop, page)
  }

  page = @waiting_page(number) else return false
  if not @shop.print(page) { return false }
  @shop.end_turn()

  // The purse gains the print's pay, and that's what was promised.
  proof accounts.a_print_adds_its_pay(old @shop, @shop)
  proof accounts.a_print_fills_its_bronze_places(
    old @shop,
    page,
    @shop.prints[@shop.prints.size - 1].pieces,
  )
  true
}

fn Game.waiting_page(self, number: Int) -> Page? {
  claim if result is some(page) { page.number == number and @desk().has(page) }
  claim (result is none) == every page in @desk() { page.number != number }

  @desk().first_where(page => page.number == number)
}
