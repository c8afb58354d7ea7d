import ./helpers { Few, mold_of, page_of, spell }

fn shop_with(names: Str) -> Shop {
  var shop = Shop()
  shop.cast(mold_of(names))
  shop
}

test "each repeat of a symbol needs its own piece" {
  var shop = shop_with("moon bell moon")
  expect not shop.print(page_of("moon moon moon")) and shop.prints.is_empty()
  expect shop.print(page_of("moon moon bell"))
  expect shop.prints[0].pieces == [0, 2, 1]
}

test "one rare symbol holds up a whole page" {
  shop = shop_with("moon moon moon")
  expect shop.missing(page_of("moon bell moon")) == spell("bell")
  expect not shop.can_print(page_of("moon bell moon"))
}

test "type that prints on turn 1 is away for turns 2 and 3, and back on turn 4" {
  var shop = shop_with("moon bell")
  expect shop.print(page_of("moon"))
  for _ in 1..=3 {
    expect not shop.can_print(page_of("moon")) and shop.can_print(page_of("bell"))
    shop.end_turn()
  }

  expect shop.turn == 4 and shop.can_print(page_of("moon"))
}

test "wood is tied up and comes back like bronze, but is used last" {
  var shop = Shop()
  shop.carve_missing(page_of("eye"))
  expect shop.print(page_of("eye")) and not shop.is_free(0)
  for _ in 1..=3 { shop.end_turn() }
  shop.cast(mold_of("eye eye"))
  expect shop.free_pieces(:eye) == [1, 2, 0]
}

test "looking ahead goes as far as type takes to come back, and stops at the turn that it's given" {
  var shop = Shop()
  expect shop.look_ahead(later => later.turn) == [2, 3]
  expect shop.look_ahead(later => later.turn, until: 2) == [2]
  while shop.turn < 23 { shop.end_turn() }
  expect shop.look_ahead(later => later.turn) == [24]
  expect shop.look_ahead(later => later.turn, until: each(22, 23)).is_empty()
}

type Line = List<Few> where it.size <= 5
type Step = cast(Line) | carve(Line) | print(Line) | carve_and_print(Line) | end_turn

// A shop that moves its type from a tray along three racks and back, as a real one would.
type Model { tray: List<Symbol> = [], racks: List<List<Symbol>> = [[], [], []] }

// Returns what's left in the tray after setting the text, and the symbols that weren't there.
fn Model.pick(self, text: [Symbol]) -> (List<Symbol>, List<Symbol>) {
  var left = copy @tray, lacking = List<Symbol>()
  for symbol in text {
    if left.find(symbol) is some(at) { _ = left.remove(at) } else { lacking.push(symbol) }
  }

  (left, lacking)
}

fn page_from(line: Line) -> Page { Page { number: 1, symbols: line.map(n => Symbol.all[n]) } }

test "the shop agrees with a tray and racks" (steps: List<Step>) {
  var shop = Shop(), model = Model {}
  for step in steps.first_items(60) {
    if step is :cast(line) {
      shop.cast(Mold { symbols: page_from(line).symbols })
      model.tray += page_from(line).symbols
    }

    if step is :carve(line) | :carve_and_print(line) {
      shop.carve_missing(page_from(line))
      model.tray += model.pick(page_from(line).symbols).1
      expect shop.can_print(page_from(line))
    }

    if step is :print(line) | :carve_and_print(line) {
      (left, lacking) = model.pick(page_from(line).symbols)
      expect shop.print(page_from(line)) == lacking.is_empty()
      if lacking.is_empty() {
        model.tray = left
        model.racks[2] += page_from(line).symbols
      }
    }

    if step is :end_turn {
      shop.end_turn()
      model.tray += model.racks.remove(0)
      model.racks.push([])
    }

    expect Symbol.all.all(symbol => shop.free_pieces(symbol).size == symbol.count_in(model.tray))
    for symbol in Symbol.all[..3] {
      waits =
        [1, 2, 3].flat_map(turns => List.filled(symbol.count_in(model.racks[turns - 1]), turns))
      expect shop.waits_for(symbol) == waits
    }
  }
}
