.foundry { display: flex; flex-direction: column; }

.molds {
  display: grid;
  flex: 1;
  grid-template-columns: repeat(4, minmax(0, 9.5rem));
  justify-content: space-around;
  gap: clamp(0.3rem, 1vw, 0.6rem);
}

.mold {
  display: flex;
  flex-direction: column;
  align-items: stretch;
  justify-content: start;
  gap: 0.35rem;
  padding: 0;
  background: none;
  text-align: center;
}

.sand {
  position: relative;
  display: block;
  border: clamp(3px, 0.5vw, 6px) solid #5a3d25;
  border-radius: 5px;
  background:
    radial-gradient(#0003 0.6px, transparent 1px) 0 0 / 5px 7px,
    radial-gradient(#fff1 0.6px, transparent 1px) 2px 1px / 7px 5px,
    #4b4339;
  box-shadow: inset 0 0 18px #000a, 0 3px 8px #0008;
  transition: translate 0.15s, border-color 0.15s;
  animation: arrive 0.45s ease-out;
}

.price { margin-top: auto; padding-block: 0.25rem; border-radius: var(--radius); background: #45352699; }
.needed { fill: var(--seal); stroke: var(--paper); stroke-width: 1.5; }
.gaps { color: var(--loss); font-size: 0.9rem; line-height: 1.3; }

.tag {
  position: absolute;
  right: 2px;
  bottom: -1px;
  min-width: 2.2em;
  border-radius: 2px;
  background: var(--paper);
  box-shadow: 0 1px 4px #000a;
  color: var(--ink);
  font-size: clamp(0.8rem, 1.3vw, 1rem);
  font-weight: bold;
  line-height: 1.3;
  rotate: -5deg;
}

.tag.best { background: var(--gain); outline: 2px solid var(--gain); outline-offset: 1px; }

.mold[aria-disabled="true"] { opacity: 0.35; cursor: default; }
.mold.poured { opacity: 1; }
.poured .sand { border-color: var(--bronze); }
.poured .sand :global(svg) { animation: cool 1.2s ease-out; }

@media (hover: hover) {
  .mold[aria-disabled="false"]:hover .sand { translate: 0 -3px; border-color: var(--bronze); }
  .mold[aria-disabled="false"]:hover .price { background: var(--bronze); color: var(--ink); }
}

@media (width < 20rem) {
  .molds { grid-template-columns: repeat(2, minmax(0, 5.5rem)); justify-content: space-evenly; row-gap: 1rem; }
}

@keyframes arrive {
  from { opacity: 0; transform: translateY(0.5rem); }
}

@keyframes cool {
  from { filter: drop-shadow(0 0 10px #ff5a00) brightness(1.7) saturate(2) hue-rotate(-20deg); }
}
