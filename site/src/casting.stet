// What comes out of a sand mold: a tree of bronze, with a piece of type at the end of each branch.
import ./glyphs { Block }
import ./symbols { Symbol }

fn top_of(at: Int) -> Int { 38 + at * 28 }

fn is_on_left(at: Int) -> Bool { at % 2 == 0 }

// `decoration` is drawn over each piece, and is given its position.
pub view Casting(pieces: [Symbol], decoration: view(Int)) {
  <svg class="casting" viewBox="0 0 124 204" aria-hidden="true">
    <path class="cup" d="M46 0 H78 Q74 16 65 20 H59 Q50 16 46 0 Z"/>
    <path class="stem" d="M62 16 V{top_of(pieces.size - 1) + 4}"/>
    for at, symbol in pieces key at {
      (reach, left) = if is_on_left(at) { (-16, 7) } else { (16, 77) }
      <path class="branch" d="M62 {top_of(at) + 2} q0 16 {reach} 19"/>
      <g class="piece" transform="translate({left} {top_of(at)})">
        <Block symbol={symbol}/>
        decoration(at)
      </g>
    }
  </svg>
}
