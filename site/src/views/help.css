.help { width: 46rem; max-width: calc(100vw - 1.5rem); }
header { display: flex; align-items: center; justify-content: space-between; }
h2 { margin: 0; font-size: 1.6rem; }
h3 { margin: 1rem 0 0.3rem; color: var(--lamp); font-size: 1.15rem; }
p, ol { margin: 0; }
p + p { margin-top: 0.5rem; }

.halves {
  display: grid;
  grid-template-columns: repeat(auto-fit, minmax(min(16rem, 100%), 1fr));
  column-gap: 2.5rem;
}
