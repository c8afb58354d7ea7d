// The terms on which a book is printed.

pub table Kind | label: Str {
  ordinary     | "Ordinary"
  commission   | "Commission"
}

// In a commission, a page is due this many turns after its first on the desk.
pub const turns_allowed = 3
