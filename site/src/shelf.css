ol {
  display: grid;
  grid-template-columns: repeat(5, minmax(0, 1fr));
  gap: 0;
  margin: 0;
  padding: 0;
  border: solid #5a3d25;
  border-width: 6px 6px 0;
  border-radius: 4px;
  background: #150f0b;
  list-style: none;
}

li {
  --side: clamp(0.15rem, 0.8vw, 0.6rem);
  position: relative;
  margin: 0;
  padding: 0.6rem var(--side) 0;
}

/* The seal is on the corner where a page's text ends, so that it covers as little as it can. */
.seal { position: absolute; z-index: 1; bottom: 0.4rem; left: 0.1rem; width: 23%; min-width: 1.1rem; rotate: -6deg; }
.seal rect { fill: var(--seal); }
.seal path { fill: none; stroke: var(--paper); stroke-width: 2.2; }
.late { padding-inline: 0.25rem; border-radius: 2px; background: var(--night); color: var(--loss); }

/* Side by side, the pages' numbers make up the front of a plank. */
li span {
  position: relative;
  display: block;
  margin-inline: calc(-1 * var(--side));
  background: linear-gradient(#7d5836 2px, #5a3d25 3px);
  font-size: 0.75rem;
  text-align: center;
}

.gap {
  display: grid;
  place-items: center;
  aspect-ratio: 168 / 204;
  border: 1px dashed #6b5a45;
  color: var(--faded);
  font-size: 0.8rem;
  text-align: center;
}

/* Dense packing fills the rest of the chosen purchase's row, and so puts the line under it. */
.trees {
  display: grid;
  grid-auto-flow: dense;
  grid-template-columns: repeat(auto-fill, minmax(min(4.7rem, 22%), 1fr));
  gap: 0.35rem;
}

#story { grid-column: 1 / -1; margin: 0; font-style: italic; text-align: center; scroll-margin: 0.35rem; }

button {
  display: flex;
  flex-direction: column;
  align-items: center;
  gap: 0.15rem;
  padding: 0.25rem 0.1rem;
  border: 1px solid var(--edge);
  border-radius: var(--radius);
  background: #1d1510;
}

button:hover { border-color: var(--bronze); }
button[aria-pressed="true"] { border-color: var(--bronze); background: #4a3517; }
button:not(.earned) :global(svg) { filter: grayscale(0.85) brightness(0.85); }
button small { color: var(--faded); }
button b { color: var(--loss); font-size: 1.15rem; }
button.earned b { color: var(--gain); }
circle { fill: var(--paper); stroke: var(--ink); stroke-width: 1.5; }
text { fill: var(--ink); font-size: 18px; font-weight: bold; text-anchor: middle; }

@media (width < 20rem) {
  ol, .trees { grid-template-columns: repeat(3, minmax(0, 1fr)); }
}
