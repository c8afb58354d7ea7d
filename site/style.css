@import "stet/look";

@palette { color: #d9a441; gray: warm }

:root {
  --font-sans: "Iowan Old Style", "Palatino Linotype", Palatino, Georgia, "Liberation Serif", serif;
  --font-heading: var(--font-sans);
  --font-size: 1rem;
  --radius: 6px;

  --night: #17120e;
  --bench: #261d16;
  --edge: #43342599;
  --paper: #f1e6cb;
  --ink: #1f1a17;
  --faded: #bfae92;
  --bronze: #e0b057;
  --wood: #8a5636;
  --seal: #bd3524;
  --gain: #9ed3b4;
  --loss: #f59c88;
}

body {
  min-height: 100dvh;
  background: radial-gradient(70rem 34rem at 18% 0, #4a2a1299, transparent) no-repeat var(--night);
  color: var(--paper);
  font-variant-numeric: lining-nums;
}

.workshop {
  display: grid;
  grid-template-columns: minmax(0, 1fr);
  gap: 0.6rem;
  max-width: 82rem;
  margin-inline: auto;
  padding: 0.75rem clamp(0.5rem, 2vw, 1.25rem);
  background: none;
  color: inherit;
}

button:not(.primary, .plain, th *) {
  background: #45352699;
  color: var(--paper);

  &:hover:enabled { background: #54412e; }
}

.panel {
  min-width: 0;
  padding: 0.7rem clamp(0.5rem, 1.5vw, 1rem) 0.85rem;
  border: 1px solid var(--edge);
  border-radius: 10px;
  background: var(--bench);
  outline: none;

  > header {
    display: flex;
    flex-wrap: wrap;
    align-items: center;
    gap: 0.25rem 0.6rem;
    min-height: 2rem;
    margin-bottom: 0.5rem;

    h2 { margin: 0; color: var(--bronze); font-size: 1.15rem; white-space: nowrap; }
    p { flex: 1; margin: 0; color: var(--faded); font-size: 0.9rem; line-height: 1.2; }
  }
}

/* A screen is less than 20rem wide only with large text. Other sheets use the same limit. */
@media (width < 20rem) {
  .panel > header p { flex-basis: 100%; }
}

dialog { border: 1px solid #5a3d25; background: var(--bench); color: var(--paper); }

.gain { color: var(--gain); }
.loss { color: var(--loss); }

@media (prefers-reduced-motion: reduce) {
  * { animation: none !important; transition: none !important; }
}
