.census { --background: var(--bench); --card: var(--bench); --foreground: var(--paper); --border: var(--edge); }
.estimate, .actual { display: flex; align-items: center; justify-content: end; }
.estimate { color: var(--gain); }
.actual { color: var(--bronze); }
i { height: 0.5rem; border-radius: 2px; background: currentColor; }
b { flex: none; width: 3.2rem; font-weight: normal; }

@media (width < 56rem) {
  i { display: none; }
}
