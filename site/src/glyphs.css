.glyph {
  fill: none;
  stroke: currentColor;
  stroke-width: 2.6;
  stroke-linecap: round;
  stroke-linejoin: round;
}

.sign { display: inline-block; flex: none; width: 1.6em; vertical-align: middle; }
