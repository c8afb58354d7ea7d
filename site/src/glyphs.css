.glyph {
  fill: none;
  stroke: currentColor;
  stroke-width: 2.6;
  stroke-linecap: round;
  stroke-linejoin: round;
}

.sign { display: inline-block; flex: none; width: 1.6em; vertical-align: middle; }

.bronze { --face: var(--bronze); --foot: #93672a; color: #3b2508; }
.wood { --face: var(--wood); --foot: #53301b; color: #f3dcbb; }
.foot { fill: var(--foot); }
.face { fill: var(--face); }
.shine { fill: none; stroke: #fff6; stroke-width: 1.5; stroke-linecap: round; }
.wood .shine { stroke: #fff2; }
