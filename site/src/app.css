.benches { display: grid; grid-template-columns: 1fr 1fr; gap: inherit; }

@media (width < 56rem) {
  .benches { display: contents; }
}
