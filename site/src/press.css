ul { display: grid; grid-template-columns: 1fr 1fr; gap: 0.5rem; margin: 0; padding: 0; }
li { display: flex; align-items: center; gap: 0.5rem; margin: 0; }
svg { flex: none; width: 4.2rem; }
rect { fill: #15100c; stroke: #6b6558; stroke-width: 7; }
g { animation: lock 0.5s ease-out; }
li p { margin: 0; color: var(--faded); font-size: 0.9rem; line-height: 1.25; }
b { display: block; color: var(--paper); }

@media (width < 20rem) {
  ul { grid-template-columns: 1fr; }
}

@keyframes lock {
  from { opacity: 0; translate: -2rem 0; }
}
