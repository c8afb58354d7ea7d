figure { max-width: 28rem; margin: 0; }
figcaption { display: flex; flex-wrap: wrap; justify-content: end; gap: 0 0.75rem; margin: 0; color: var(--faded); font-size: 0.85rem; }
figcaption .yours { margin-left: auto; }
svg { display: block; width: 100%; }
path { stroke: #fff2; }
text { fill: var(--faded); font-size: 12px; text-anchor: end; }
polyline { fill: none; stroke: currentColor; stroke-linejoin: round; }
.yours { color: var(--bronze); stroke-width: 2.5; }
.hers { color: var(--gain); stroke-width: 1.5; stroke-dasharray: 4 3; }
