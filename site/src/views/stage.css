.stage {
  display: grid;
  grid-template-columns: minmax(0, 1fr) minmax(0, 1.08fr) minmax(0, 1fr);
  align-items: center;
  gap: 1rem 1.5rem;
}

header { display: grid; gap: 0.7rem; }
h1 { margin: 0; color: var(--cream); font-size: clamp(2rem, 3.6vw, 2.9rem); line-height: 1; }
h1 span { display: block; color: var(--lamp); font-style: italic; font-weight: 400; }
p { margin: 0; color: #d5c2a8; }

/* Its height is fixed, so that the score doesn't move under the pointer when the words change. */
.slip {
  display: grid;
  align-content: center;
  width: min(21rem, 100%);
  height: 6.2rem;
  margin: 0.3rem 0 0;
  padding: 0 1rem;
  background: linear-gradient(100deg, #f6ebd3 49.7%, #e6d7b8 50%, #f1e4c8 56%);
  box-shadow: 0 5px 14px rgb(0 0 0 / 0.45);
  color: var(--ink);
  font: italic 1.05rem/1.25 var(--font-heading);
  text-align: left;
  rotate: -1.5deg;
}

blockquote, figcaption { margin: 0; padding: 0; border: 0; color: inherit; font: inherit; }
figcaption { color: var(--accent-ink); text-align: right; }

@media (width < 980px) {
  .stage { grid-template-columns: repeat(2, minmax(0, 1fr)); }
  header { grid-column: 1 / -1; justify-items: center; padding-top: 0.5rem; text-align: center; }
}

@media (width < 640px) {
  .stage { display: contents; }
  .stage > :global(.drum) { justify-self: center; width: min(21rem, 100%); }
  .slip { height: 5.4rem; font-size: 0.95rem; }
}
