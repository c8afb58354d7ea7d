.prompt {
  display: flex;
  flex-wrap: wrap;
  align-items: center;
  justify-content: space-between;
  gap: 0.25rem 1rem;
  min-height: 2.2rem;
  padding: 0.25rem clamp(0.5rem, 1.5vw, 1rem);
  border-radius: 3px;
  background: var(--paper);
  color: var(--ink);
}

.prompt p { margin: 0; line-height: 1.3; }

.legend { display: flex; flex-wrap: wrap; gap: 0 clamp(0.4rem, 1.5vw, 1rem); padding: 0; font-size: 0.85rem; }
.prompt .legend { margin: 0; }
.legend li { display: flex; align-items: center; gap: 0.3rem; margin: 0; }

h2 { outline: none; }
ol li { margin-block: 0.5rem; }
b { color: var(--bronze); }
