.desk { container-type: inline-size; }

ul {
  display: grid;
  grid-template-columns: repeat(3, minmax(0, 12.5rem));
  justify-content: space-around;
  gap: clamp(0.4rem, 1.5vw, 1rem);
  margin: 0;
  padding: 0;
  list-style: none;
}

li { display: flex; flex-direction: column; gap: 0.35rem; margin: 0; animation: arrive 0.45s ease-out; }
li p { flex: 1; margin: 0; font-size: 0.9rem; line-height: 1.3; text-align: center; }
li p span { display: inline-block; margin-left: 0.2rem; color: var(--faded); }
li .due { font-size: 0.8rem; }
.due.pressing { color: var(--bronze); font-weight: bold; }
.due.late { color: var(--loss); }
li button { flex-wrap: wrap; gap: 0 0.4rem; height: auto; padding-inline: 0.25rem; white-space: normal; }
li button small { color: var(--faded); }

@container (width < 35rem) {
  li p span { display: block; margin: 0; font-size: 0.8rem; }
  li .due { margin-inline: 0.3rem; }
  li button { align-content: center; min-height: 2.6rem; padding-block: 0.2rem; font-size: 0.9rem; line-height: 1.15; }
}

@keyframes arrive {
  from { opacity: 0; transform: translateY(-0.75rem) rotate(2deg); }
}
