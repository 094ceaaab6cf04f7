.panel { padding: 0.5rem 0.7rem; border-radius: 10px; background: var(--card); }
.choices, .slider, .progress { display: flex; align-items: center; gap: 0.5rem; }
.choices { flex-wrap: wrap; gap: 0.4rem 1.5rem; }

.slider { font-weight: 400; font-variant-numeric: tabular-nums; white-space: nowrap; }
.speed :global(input), .stretch :global([role="group"]) { flex: 1; width: 5rem; }
.setting { color: var(--lamp); }
.stretch { flex: 3 1 26rem; }
.stretch .setting { width: 12.5rem; }
.speed { flex: 2 1 12rem; }
.work-up { font-weight: 400; white-space: nowrap; }
.speed .setting { width: 3.6rem; }

.progress { gap: 0.8rem; margin-top: 0.4rem; }
.start { flex: none; width: 5.5rem; min-height: 2.6rem; background: var(--lamp); color: var(--ink); }
.news { flex: 1; min-width: 0; }
p { margin: 0; }
.nothing, .stage-of-play { color: var(--lamp); }

.review {
  display: flex;
  flex-wrap: wrap;
  align-items: center;
  gap: 0.5rem 1rem;
  margin-block: 0.5rem 0.2rem;
  padding: 0.5rem 0.8rem;
  background: #f6ebd3;
}

.review p { flex: 1 1 20rem; color: var(--ink); font: italic 1.05rem/1.25 var(--font-heading); }
.signed { color: var(--accent-ink); white-space: nowrap; }


@media (width < 640px) {
  .choices { column-gap: 0.8rem; }
  .stretch { flex-wrap: wrap; justify-content: space-between; row-gap: 0; }
  .stretch :global([role="group"]) { flex-basis: 100%; order: 1; }
  .stretch .setting { width: auto; }
}
