// The invented script in which the books are written.

pub table Symbol | label: Str {
  gate           | "Gate"
  river          | "River"
  moon           | "Moon"
  peak           | "Peak"
  rain           | "Rain"
  field          | "Field"
  crane          | "Crane"
  eye            | "Eye"
  pine           | "Pine"
  knot           | "Knot"
  boat           | "Boat"
  bell           | "Bell"
}

pub fn Symbol.count_in(self, text: [Symbol]) -> Size { text.count(other => other == self) }

// Lists the symbols with their counts, as in "2 Moon, 1 Bell".
pub fn describe(text: [Symbol]) -> Text {
  present = Symbol.all.filter(symbol => text.has(symbol))
  present.map(symbol => "{symbol.count_in(text)} {symbol.label}").join(", ")
}

expect describe([:bell, :moon, :moon]) == "2 Moon, 1 Bell"
