.type-case { display: flex; flex-direction: column; container-type: inline-size; }

ul {
  display: grid;
  flex: 1;
  grid-template-columns: repeat(6, minmax(0, 1fr));
  gap: 4px;
  margin: 0;
  padding: 5px;
  border-radius: 6px;
  background: #5a3d25;
  list-style: none;
}

li {
  display: flex;
  flex-direction: column;
  gap: 0.2rem;
  margin: 0;
  padding: 0.25rem 0.35rem;
  border-radius: 3px;
  background: #1d1510;
  box-shadow: inset 0 3px 8px #000a;
  transition: background 0.2s;
}

li.lit { background: #40300f; }
.preview { opacity: 0.4; }

h3 { display: flex; flex-wrap: wrap; align-items: center; gap: 0 0.2rem; margin: 0; font-size: 0.9rem; }
h3 small { margin-left: auto; color: var(--faded); font-size: 0.8rem; font-weight: normal; }

.pieces { display: flex; flex: 1; flex-wrap: wrap; align-content: start; gap: 2px; min-height: 50px; }
.pieces > * { width: 22px; height: 24px; animation: drop 0.4s ease-out; }

.away {
  border: 1px dashed;
  border-radius: 3px;
  color: #8fb8dc;
  font-size: 13px;
  line-height: 22px;
  text-align: center;
}

.demand {
  display: flex;
  flex-wrap: wrap;
  justify-content: space-between;
  gap: 0.1rem 0.25rem;
  margin: 0;
  font-size: 0.8rem;
  line-height: 1;
}

.demand :first-child { color: var(--faded); }
.demand :last-child { color: var(--gain); }
.bar { width: 100%; height: 4px; border-radius: 2px; background: #fff1; fill: var(--gain); }

@container (width < 48rem) {
  ul { grid-template-columns: repeat(4, minmax(0, 1fr)); }
}

@container (width < 32rem) {
  ul { grid-template-columns: repeat(3, minmax(0, 1fr)); }
  h3, h3 small { font-size: 0.75rem; }
  .pieces { min-height: 24px; }
  .demand { flex-direction: column; }
}

@media (width < 20rem) {
  ul { grid-template-columns: repeat(2, minmax(0, 1fr)); }
}

@keyframes drop {
  from { opacity: 0; transform: translateY(-0.6rem) scale(1.4); }
}
