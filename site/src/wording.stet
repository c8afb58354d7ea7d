// Numbers as a printer would set them, with a true minus sign.

pub fn number(amount: Int) -> Text {
  if amount < 0 { "−{-amount}" } else { "{amount}" }
}

expect number(-4) == "−4" and number(0) == "0"

pub fn signed(amount: Int) -> Text {
  if amount > 0 { "+{amount}" } else { number(amount) }
}

expect [-4, 0, 4].map(signed) == ["−4", "0", "+4"]

// One decimal place keeps a small chance from being shown as none at all.
pub fn percent(share: F64) -> Text { "{(share * 100.0).to_fixed(1)}%" }

expect percent(1.0 / 444.0) == "0.2%"

// Joins items as a sentence does.
pub fn series(items: [Text]) -> Text {
  if items.size <= 1 { return items.join("") }
  "{items[..items.size - 1].join(", ")} and {items[items.size - 1]}"
}

expect series(["4"]) == "4" and series(["4", "8", "9"]) == "4, 8 and 9"
