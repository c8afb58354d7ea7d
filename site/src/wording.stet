// Numbers as a printer would set them, with a true minus sign.

pub fn number(amount: Int) -> Text {
  if amount < 0 { "−{-amount}" } else { "{amount}" }
}

expect number(-4) == "−4" and number(0) == "0"
