.stage {
  display: grid;
  grid-template-columns: minmax(0, 1fr) minmax(0, 1.08fr) minmax(0, 1fr);
  align-items: center;
  gap: 1rem 1.5rem;
}

header { display: grid; gap: 0.7rem; }
h1 { color: var(--cream); font-size: clamp(2rem, 3.6vw, 2.9rem); line-height: 1; }
h1 span { display: block; color: var(--lamp); font-style: italic; font-weight: 400; }
p { margin: 0; color: #d5c2a8; }

@media (width < 980px) {
  .stage { grid-template-columns: repeat(2, minmax(0, 1fr)); }
  header { grid-column: 1 / -1; justify-items: center; padding-top: 0.5rem; text-align: center; }
}

@media (width < 640px) {
  .stage { grid-template-columns: minmax(0, 22rem); justify-content: center; }
}
