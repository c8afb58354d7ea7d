// The invented script in which the books are written.

pub table Symbol | label: Str {
  gate           | "Gate"
  river          | "River"
  moon           | "Moon"
  peak           | "Peak"
  rain           | "Rain"
  field          | "Field"
  crane          | "Crane"
  eye            | "Eye"
  pine           | "Pine"
  knot           | "Knot"
  boat           | "Boat"
  bell           | "Bell"
}

pub fn Symbol.count_in(self, text: [Symbol]) -> Size { text.count(other => other == self) }
