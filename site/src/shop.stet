// The shop's type, and the rules for printing with it. The claims here write out the two turns as a
// number, so that they don't depend on the constant that the code uses.
import ./book { Mold, Page }
import ./schedule { desk_size, last_turn, stocking_turns, turns_allowed, turns_tied_up }
import ./symbols { Symbol }
import ./terms { Grade, Kind }

pub type Material = bronze | wood

pub data Piece { symbol: Symbol, material: Material, made_on: Int }

// A piece is known by its position in the shop's list, from which nothing is ever removed.
pub type PieceId = Size

// A page that was printed, with the piece that stood for each of its symbols.
pub data Print { turn: Int, page: Page, pieces: List<PieceId>, grade: Grade }

// The turn on which this print's type is free again.
pub fn Print.returns_on(self) -> Int { @turn + turns_tied_up + 1 }

// Whether a piece is tied up is worked out from the prints, so there's no step that gives type back
// and could be missed.
pub type Shop {
  pub readonly kind: Kind,
  pub readonly turn: Int = 1,
  pub readonly pieces: List<Piece> = [],
  pub readonly prints: List<Print> = [],
}
  claim every print in @prints { print.turn <= @turn and has_own_pieces(print, @pieces) }
  // No piece is ever in two pages that were printed within two turns of each other.
  claim every later in 0..@prints.size {
    every earlier in 0..later { are_apart(@prints[earlier], @prints[later]) }
  }

// Each symbol was printed by a piece that the shop owns and that bears it, and no piece stood in
// two places.
spec fn has_own_pieces(print: Print, owned: [Piece]) -> Bool {
  print.pieces.size == print.page.symbols.size
    and every at, id in print.pieces {
      id < owned.size and owned[id].symbol == print.page.symbols[at]
    }
    and are_distinct(print.pieces)
}

pub spec fn are_distinct(ids: [PieceId]) -> Bool {
  every later in 0..ids.size {
    every earlier in 0..later { ids[earlier] != ids[later] }
  }
}

spec fn are_apart(earlier: Print, later: Print) -> Bool {
  later.turn - earlier.turn > 2 or every id in later.pieces { not earlier.pieces.has(id) }
}

pub fn Shop.new(kind: Kind = :ordinary) -> Shop {
  claim result.kind == kind
  claim result.turn == 1 and result.pieces.is_empty() and result.prints.is_empty()

  Shop { kind }
}

pub fn Shop.is_last_turn(self) -> Bool { @turn == last_turn }

// Whether the game lasts long enough for something that's so many turns away.
pub fn Shop.has_time_for(self, turns: Int) -> Bool { @turn + turns <= last_turn }

// None in an ordinary game, or if the page hasn't arrived. The first pages come when the stocking
// is over, and each print brings one more for the turn after it.
pub fn Shop.due_turn(self, page: Page) -> Int? {
  if @kind == :ordinary { return none }
  turn_before = if page.number <= desk_size {
    stocking_turns
  } else {
    (try @prints.get(page.number - desk_size - 1)).turn
  }

  min(turn_before + 1 + turns_allowed, last_turn)
}

pub fn Shop.is_late(self, page: Page) -> Bool { @due_turn(page) is some(due) and @turn > due }

pub fn Shop.owned(self, symbol: Symbol, material: Material) -> Size {
  @pieces.count(piece => piece.symbol == symbol and piece.material == material)
}

pub fn Shop.is_free(self, id: PieceId) -> Bool {
  claim result == not any print in @prints { print.pieces.has(id) and 0 <= @turn - print.turn <= 2 }

  @prints.all(print => @turn >= print.returns_on() or not print.pieces.has(id))
}

pub spec fn Shop.free_count(self, symbol: Symbol) -> Int {
  range_list(0, @pieces.size).count(id => @pieces[id].symbol == symbol and @is_free(id))
}

spec fn Shop.free_of(self, symbol: Symbol, material: Material) -> [Int] {
  range_list(0, @pieces.size).filter(
    id => @pieces[id].symbol == symbol and @is_free(id) and @pieces[id].material == material
  )
}

// A symbol's free pieces in the order that they're used: bronze before wood, since only bronze is
// paid for, and the oldest bronze first, so that a later purchase is credited only when it's
// needed.
pub fn Shop.free_pieces(self, symbol: Symbol) -> List<PieceId> {
  claim result.size == @free_count(symbol) and are_distinct(result)
  claim every id in result {
    id < @pieces.size and @pieces[id].symbol == symbol and @is_free(id)
  }

  claim result.map(id => Int(id)) == @free_of(symbol, :bronze) + @free_of(symbol, :wood)

  var bronze = List<PieceId>(), wood = List<PieceId>()
  for id, piece in @pieces {
    if piece.symbol != symbol or not @is_free(id) { continue }
    match piece.material {
      :bronze => bronze.push(id)
      :wood => wood.push(id)
    }
  }

  bronze + wood
}

// The turns until each of a symbol's tied-up pieces comes back, soonest first.
pub fn Shop.waits_for(self, symbol: Symbol) -> List<Int> {
  held = @prints.filter(print => print.returns_on() > @turn)
  held.flat_map(
    print => List.filled(symbol.count_in(print.page.symbols), print.returns_on() - @turn)
  )
}

// The piece that would stand at a place on the page, or none if earlier repeats have used them all.
pub fn Shop.piece_for(self, page: Page, at: Size) -> PieceId? {
  symbol = page.symbols[at]
  @free_pieces(symbol).get(symbol.count_in(page.symbols[..at]))
}

// How many more free pieces of a symbol the page needs.
pub fn Shop.shortage(self, page: Page, symbol: Symbol) -> Size {
  claim result == max(symbol.count_in(page.symbols) - @free_count(symbol), 0)

  max(symbol.count_in(page.symbols) - @free_pieces(symbol).size, 0)
}

pub fn Shop.can_print(self, page: Page) -> Bool {
  claim result == every symbol: Symbol {
    page.symbols.count(other => other == symbol) <= @free_count(symbol)
  }

  Symbol.all.all(symbol => @shortage(page, symbol) == 0)
}

// How many of a page's places free bronze can't fill.
pub fn Shop.bronze_gaps(self, page: Page) -> Size {
  claim (result == 0) == every at in 0..page.symbols.size { @is_bronze_at(page, at) }

  var gaps: Size = 0
  for at in 0..page.symbols.size {
    if not @is_bronze_at(page, at) { gaps += 1 }
  }

  gaps
}

fn Shop.is_bronze_at(self, page: Page, at: Size) -> Bool {
  @piece_for(page, at) is some(id) and @pieces[id].material == :bronze
}

// The grade that a page would get if it were printed now, with anything that's missing carved.
pub fn Shop.grade_for(self, page: Page) -> Grade {
  if @kind == :ordinary { return :ordinary }
  if @is_late(page) { return :late }
  if @bronze_gaps(page) == 0 { :sealed } else { :with_wood }
}

// Returns false, and changes nothing, if there isn't enough free type.
pub fn Shop.print(edit self, page: Page) -> Bool {
  claim result == old @can_print(page)
  claim @turn == old @turn and @pieces == old @pieces
  claim @prints.size == old @prints.size + Int(result) and @prints.starts_with(old @prints)
  claim if result {
    @prints.last() is some(last)
      and last.turn == @turn
      and last.page == page
      and last.grade == old @grade_for(page)
  }

  // A symbol's repeats take its free pieces in order.
  claim if result and @prints.last() is some(last) {
    every at, symbol in page.symbols {
      (old self).free_pieces(symbol).get(page.symbols[..at].count(other => other == symbol))
        == last.pieces.get(at)
    }
  }

  if not @can_print(page) { return false }
  @prints.push(Print { turn: @turn, page, pieces: @set_type(page), grade: @grade_for(page) })
  true
}

fn Shop.set_type(self, page: Page) -> List<PieceId> {
  proved require @can_print(page)
  claim result.size == page.symbols.size and are_distinct(result)
  claim every at, id in result {
    id < @pieces.size and @pieces[id].symbol == page.symbols[at] and @is_free(id)
  }

  claim every at, id in result { @piece_for(page, at) == id }

  var chosen = List<PieceId>()
  for at in 0..page.symbols.size {
    invariant chosen.size == at and are_distinct(chosen)
    invariant every earlier in 0..at { @piece_for(page, earlier) == chosen[earlier] }

    // These two steps show that the panic below is never reached.
    proof repeats_rise(page.symbols, at, page.symbols.size)
    prove @piece_for(page, at) is not none
    id = @piece_for(page, at) else panic("a page that can be printed has all of its pieces")
    prove every earlier in 0..at { chosen[earlier] != id } by {
      repeats_rise(page.symbols, earlier, at)
    }

    chosen.push(id)
  }

  chosen
}

// Each repeat of a symbol has more repeats before it than the last had, and so gets a later piece.
proof fn repeats_rise(text: [Symbol], earlier: Size, later: Size) {
  require earlier < later <= text.size
  claim text[earlier].count_in(text[..earlier]) < text[earlier].count_in(text[..later])
}

pub fn Shop.cast(edit self, mold: Mold) {
  claim @turn == old @turn and @prints == old @prints
  claim @has_added_mold(old self, mold)

  @add_pieces(mold.symbols, :bronze)
}

pub spec fn Shop.has_added_mold(self, earlier: Shop, mold: Mold) -> Bool {
  @pieces
    == earlier.pieces
      + mold.symbols.map(symbol => Piece { symbol, material: :bronze, made_on: earlier.turn })
}

// The symbols that the page is short of, with one entry for each missing piece.
pub fn Shop.missing(self, page: Page) -> List<Symbol> {
  claim every symbol: Symbol { symbol.count_in(result) == @shortage(page, symbol) }

  var missing = List<Symbol>()
  for at, symbol in page.symbols {
    invariant every other: Symbol {
      other.count_in(missing) == max(other.count_in(page.symbols[..at]) - @free_count(other), 0)
    }

    if @piece_for(page, at) is none { missing.push(symbol) }
  }

  missing
}

pub fn Shop.carve_missing(edit self, page: Page) {
  claim @turn == old @turn and @prints == old @prints
  claim @has_carved_for(old self, page)

  @add_pieces(@missing(page), :wood)
}

// Nobody pays for wood that the page doesn't need, or is left short after carving.
pub spec fn Shop.has_carved_for(self, earlier: Shop, page: Page) -> Bool {
  if not @pieces.starts_with(earlier.pieces) { return false }
  added = @pieces[earlier.pieces.size..]
  (every piece in added { piece.material == :wood and piece.made_on == earlier.turn })
    and every symbol: Symbol {
      added.map(piece => piece.symbol).count(other => other == symbol)
        == max(page.symbols.count(other => other == symbol) - earlier.free_count(symbol), 0)
    }
}

fn Shop.add_pieces(edit self, symbols: [Symbol], material: Material) {
  @pieces += symbols.map(symbol => Piece { symbol, material, made_on: @turn })
}

pub fn Shop.end_turn(edit self) {
  claim @turn == old @turn + 1 and @pieces == old @pieces and @prints == old @prints

  @turn += 1
}

// What `value` would be after waiting one turn, then two, as far as turn `until`. That's as long as
// it takes for the last turn's type to come back, so a longer wait would bring nothing more.
pub fn Shop.look_ahead<T: Owned>(self, value: fn(Shop) -> T, until: Int = last_turn) -> List<T> {
  var later = copy self, values = List<T>()
  for _ in 1..=turns_tied_up {
    if later.turn >= until { break }
    later.end_turn()
    values.push(value(later))
  }

  values
}

// In any shop, a page's type is away for the next two turns, and on the third it's free until
// another page is printed.
pub proof fn type_returns_on_schedule(shop: Shop, index: Size, id: PieceId) {
  require index < shop.prints.size and shop.prints[index].pieces.has(id)

  spec elapsed = shop.turn - shop.prints[index].turn
  claim if elapsed <= 2 { not shop.is_free(id) }
  claim if elapsed == 3 and shop.prints.all(print => print.turn != shop.turn) { shop.is_free(id) }
}
