.census :global(table :is(th, td)) { height: auto; padding-block: 0.2rem; background: var(--bench); }

.estimate, .actual { display: flex; align-items: center; justify-content: end; }
.estimate { color: var(--gain); }
.actual { color: var(--bronze); }
i { height: 0.5rem; border-radius: 2px; background: currentColor; }
b { flex: none; width: 3.2rem; font-weight: normal; }

@media (width < 56rem) {
  i { display: none; }
  b { width: auto; }
  .census :global(table :is(th, td)) { padding-inline: 0.15rem; font-size: 0.8rem; }
  .census :global(th button) { gap: 0; margin: 0; padding-inline: 0; }
  .census :global(th:not([aria-sort$="ending"]) svg) { display: none; }
}

/* Where six columns might not fit, each row folds into two lines of three. */
@media (width < 22rem) {
  .census :global(table tr) {
    display: grid;
    grid-template-columns: repeat(3, minmax(0, 1fr));
    border-bottom: 1px solid #6b5a45;
  }

  .census :global(table tr > *) { border: 0; box-shadow: none; }
}
