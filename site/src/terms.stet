// The terms on which a book is printed.
import json { Json }

pub table Kind | label: Str   | summary: Str {
  ordinary     | "Ordinary"   | "Pages can wait, and pay the same on any turn."
  commission   | "Commission" | "Pages fall due, and pay most on time and all in bronze."
}

pub Kind is Json

// In a commission, a page is due this many turns after its first on the desk.
pub const turns_allowed = 3

// How a page was printed, and what the patron pays for each of its symbols in bronze. Wood is never
// paid for. A commission's pages get the last three grades.
pub table Grade | rate: Int {
  ordinary      | 3
  sealed        | 5
  with_wood     | 3
  late          | 1
}
