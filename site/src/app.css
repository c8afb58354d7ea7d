.benches { display: grid; grid-template-columns: 1fr 1fr; gap: inherit; }
.benches.lower { grid-template-columns: 1fr 24rem; }
.aside { display: grid; grid-template-rows: auto 1fr; gap: inherit; }

@media (width < 56rem) {
  .benches { display: contents; }
}
