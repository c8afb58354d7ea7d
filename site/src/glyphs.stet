// How the symbols look, on paper and on type. Each is drawn in a square of 40 units.
import ./shop { Material }
import ./symbols { Symbol }

pub table strokes(symbol: Symbol) -> Str {
  :gate  => "M8 33 V8 H16 M32 33 V8 H24 M20 17 a5 5 0 1 0 0.1 0"
  :river => "M8 12 q6 -7 12 0 t12 0 M8 28 q6 -7 12 0 t12 0 M13 17 h1 M26 23 h1"
  :moon  => "M27 9 A12.5 12.5 0 1 0 27 31 M22 20 h10"
  :peak  => "M6 32 Q16 23 20 8 Q24 23 34 32 M17 31 h6"
  :rain  => "M8 9 H32 M13 16 l-3 7 M22 16 l-6 16 M31 16 l-3 7 M26 30 l-1 2"
  :field => "M20 6 L34 20 L20 34 L6 20 Z M13 13 L27 27 M27 13 L13 27"
  :crane => "M7 12 L16 7 Q22 9 16 16 Q10 25 21 25 L33 16 M21 25 V34 h-5"
  :eye   => "M6 23 Q20 9 34 23 Q20 37 6 23 M20 22.5 v1 M12 9 Q20 5 28 9"
  :pine  => "M20 7 V34 M11 16 L20 7 L29 16 M8 28 L20 17 L32 28"
  :knot  => "M7 30 l4 3 L25 17 C32 4 8 4 15 17 L29 33 l4 -3"
  :boat  => "M6 24 Q20 41 34 24 M18 31 V7 L29 13 L18 19"
  :bell  => "M7 27 H33 M12 27 V19 C12 9 28 9 28 19 V27 M20 6 v5 M19 33 h2"
}

// The strokes are drawn twice, a little apart, which makes them swell and thin as a brush's do.
pub view Glyph(symbol: Symbol) {
  <g class="glyph">
    <path d={strokes(symbol)} transform="translate(-0.6 -0.4)"/>
    <path d={strokes(symbol)} transform="translate(0.6 0.4)"/>
  </g>
}

// A symbol by itself, for use among HTML.
pub view Sign(symbol: Symbol) {
  <svg class="sign" viewBox="0 0 40 40" aria-hidden="true"><Glyph symbol={symbol}/></svg>
}

// A piece of type. Real type is a mirror image, but that would be hard to match against a page.
pub view Block(symbol: Symbol, material: Material = :bronze) {
  <g class="block {material.name}">
    <rect class="foot" y="4" width="40" height="40" rx="5"/>
    <rect class="face" width="40" height="40" rx="5"/>
    <path class="shine" d="M2 30 V6 Q2 2 6 2 H30"/>
    <g transform="translate(3 3) scale(0.85)"><Glyph symbol={symbol}/></g>
  </g>
}
