.sheet {
  display: block;
  width: 100%;
  border-radius: 2px;
  background:
    repeating-linear-gradient(0deg, #8a6a3a0d 0 1px, transparent 1px 4px),
    radial-gradient(circle at 40% 35%, #f7efd9, #e6d5ad);
  box-shadow: 0 3px 8px #0008;
  color: var(--ink);
}

.swatch { width: 1.65rem; border-radius: 2px; background: var(--paper); color: var(--ink); }

.frame, .rules { fill: none; stroke: var(--ink); }
.frame { stroke-width: 2.2; }
.rules { stroke-width: 0.6; opacity: 0.6; }

.place { transition: color 0.5s; }
.place rect { fill: transparent; transition: fill 0.2s; }
.place circle { fill: currentColor; }
.place text { fill: white; font-size: 12px; font-weight: bold; text-anchor: middle; }

.rough { color: #7d4f2c; }
.rough rect { fill: #b98a5526; }
.grain { fill: none; stroke: #ead9b6; stroke-width: 1.1; }
.tied-up { color: #3f6c94; }
.tied-up rect { fill: #3f6c941a; stroke: currentColor; stroke-width: 0.8; }
.lacking { color: var(--seal); }
.lacking rect { fill: #bd352414; stroke: currentColor; stroke-dasharray: 3 2.5; }
.place.lit rect { fill: #f7cb63; }
