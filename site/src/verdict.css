.verdict {
  display: grid;
  grid-template-columns: repeat(auto-fit, minmax(min(17rem, 100%), 1fr));
  align-items: center;
  gap: 1rem 3rem;
  padding: 1rem clamp(0.75rem, 2vw, 1.5rem);
}

h2 { margin: 0; outline: none; color: var(--bronze); font-size: 2rem; line-height: 1.1; scroll-margin: 12rem; }
p { margin: 0.5rem 0 0.75rem; }

dl { display: block; margin: 0; }
dl div { display: flex; justify-content: space-between; gap: 1rem; }
dt, dd { margin: 0; font-size: 1rem; }
dt { color: var(--faded); font-weight: normal; }
.total { margin-top: 0.25rem; padding-top: 0.25rem; border-top: 3px double #6b5a45; }
.total * { color: var(--paper); font-weight: bold; }
