import ./book { Mold, Page }
import ./symbols { Symbol }

// Reads symbols by name, as in "moon moon bell".
pub fn spell(names: Str) -> List<Symbol> {
  names.words().list().map(name => Symbol.from_name(name) else panic("not a symbol"))
}

pub fn page_of(names: Str, number: Int = 1) -> Page { Page { number, symbols: spell(names) } }

pub fn mold_of(names: Str) -> Mold { Mold { symbols: spell(names) } }
