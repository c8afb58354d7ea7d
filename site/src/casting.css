.casting { display: block; width: 100%; filter: drop-shadow(0 1px 1.5px #000a); }
.cup { fill: #b98838; }
.stem, .branch { fill: none; stroke: #b98838; stroke-width: 6; stroke-linecap: round; }
.branch { stroke-width: 4.5; }
