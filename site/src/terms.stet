// The terms on which a book is printed.
import json { Json }

pub table Kind | label: Str   | summary: Str {
  ordinary     | "Ordinary"   | "Pages can wait, and pay the same on any turn."
  commission   | "Commission" | "Pages fall due, and pay most on time and all in bronze."
}

pub Kind is Json

// How a page was printed, and what the patron pays for each of its symbols in bronze. Wood is never
// paid for.
pub table Grade | rate: Int | kind: Kind  | label: Str {
  ordinary      | 3         | :ordinary   | "Pages printed"
  sealed        | 5         | :commission | "Sealed"
  with_wood     | 3         | :commission | "On time with wood"
  late          | 1         | :commission | "Late"
}
