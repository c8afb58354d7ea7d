// A page on paper. It's read down each column, starting from the right.
import ./book { Page }
import ./glyphs { Glyph }
import ./marks { Mark }
import ./symbols { Symbol }

const column_length = 4
const wood_grain = "M9 3 q2 17 0 34 M16 3 q-2 17 0 34 M23 3 q2 17 0 34 M30 3 q-1 17 0 34"

pub fn placement(at: Int) -> Text {
  "translate({112 - at / column_length * 48} {16 + at % column_length * 44})"
}

table ink(mark: Mark) -> Literal {
  :bronze     => "crisp"
  :wood       => "rough"
  :tied_up(_) => "tied-up"
  :lacking    => "lacking"
}

// Without marks, the whole page is in plain ink. `lit` says which places to highlight.
pub view Sheet(page: Page, marks: [Mark] = [], lit: [Bool] = []) {
  <svg class="sheet" viewBox="0 0 168 204" role="img" aria-label={symbols.describe(page.symbols)}>
    <rect class="frame" x="10" y="10" width="148" height="184"/>
    <path class="rules" d="M60 10 V194 M108 10 V194 M13.5 13.5 H154.5 V190.5 H13.5 Z"/>
    for at, symbol in page.symbols key at {
      <Place
        symbol={symbol}
        mark={marks.get(at) else Mark.bronze}
        is_lit={lit.get(at) == true}
        transform={placement(at)}
      />
    }
  </svg>
}

// One symbol on a scrap of paper, to show what a mark looks like.
pub view Swatch(mark: Mark) {
  <svg class="swatch" viewBox="-3 -3 47 47" aria-hidden="true">
    <Place symbol={:pine} mark={mark}/>
  </svg>
}

view Place(symbol: Symbol, mark: Mark, is_lit: Bool = false, ...g) {
  <g class="place {ink(mark)}" class.lit={is_lit} ...>
    <rect x="1" y="1" width="38" height="38" rx="4"/>
    <Glyph symbol={symbol}/>
    if mark == :wood { <path class="grain" d={wood_grain}/> }
    if mark is :tied_up(turns) {
      <circle cx="36" cy="35" r="7"/>
      <text x="36" y="39">"{turns}"</text>
    }
  </g>
}
