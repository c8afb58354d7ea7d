.masthead { display: flex; flex-wrap: wrap; align-items: center; gap: 0.25rem 1.5rem; }
hgroup { flex: 1; }
.tools { display: flex; flex-wrap: wrap; gap: 0.4rem; }
h1 { margin: 0; font-size: clamp(1.2rem, 2.3vw, 1.7rem); line-height: 1.15; }
hgroup p { margin: 0; color: var(--faded); font-size: 0.9rem; font-style: italic; }

dl { display: flex; flex-wrap: wrap; gap: 0 clamp(1rem, 3vw, 2rem); margin: 0; white-space: nowrap; }
dl > div { display: block; }
dt { color: var(--faded); font-size: 0.85rem; }
dd { display: flex; align-items: center; gap: 0.35rem; height: 1.7rem; margin: 0; font-size: 1.45rem; }
#purse { min-width: 4rem; color: var(--bronze); font-weight: bold; }
.coin { width: 1.1rem; fill: currentColor; }

.track { width: min(13.5rem, 42vw); fill: #3d3126; }
.past { fill: #7b6a53; }
.printed { fill: var(--paper); }
.now { fill: #e2553f; }

@media (width < 68rem) {
  .tagline { display: none; }
}

@media (width < 52rem) {
  dl { order: 1; justify-content: space-between; width: 100%; }
}

@media (width < 20rem) {
  hgroup, dl > div:has(.track) { flex-basis: 100%; }
  .track { width: 13.5rem; }
}
