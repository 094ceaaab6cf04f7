.dials {
  display: grid;
  grid-template-columns: repeat(2, minmax(0, 10.5rem));
  justify-content: center;
  gap: 0.7rem 1.25rem;
  text-align: center;
}

.dials > button, .tally, .shortfall { grid-column: 1 / -1; justify-self: center; margin: 0; }
.tally { color: var(--muted-foreground); }
.tally b { color: var(--cream); }

/* It keeps its line when it's empty, so that a dial doesn't move while it's being turned. */
.shortfall { min-height: 1lh; margin-block: -0.7rem -0.3rem; color: var(--lamp); font-size: 0.82rem; }

/* The margin leaves room for the focus ring. */
.face { position: relative; margin-bottom: 8px; border-radius: 5rem 5rem 6px 6px; }
.face svg { display: block; width: 100%; }
.face:has(:focus-visible) { outline: 2px solid var(--lamp); outline-offset: 3px; }

.face :global(input) {
  position: absolute;
  inset: 0;
  width: 100%;
  height: 100%;
  margin: 0;
  opacity: 0;
  cursor: ew-resize;
}

/* On an iPhone a slider moves only by its thumb, so that's as tall as the needle. */
.face :global(input)::-webkit-slider-thumb { appearance: none; width: 2rem; height: 6rem; margin-top: -3rem; }

.plate { fill: #f3e2bf; stroke: #a9772f; stroke-width: 5; stroke-linejoin: round; }
.face:hover .plate { fill: #fff2d6; }
.notch { stroke: #c2a877; stroke-width: 2.5; stroke-linecap: round; }
.notch.reached { stroke: var(--ink); }
.notch.blocked { stroke: #d2451e; stroke-width: 5; }
.needle { fill: var(--accent-ink); transition: rotate 250ms cubic-bezier(0.3, 1.6, 0.5, 1); }
.hub { fill: #c8923c; stroke: #6e411d; stroke-width: 2; }

.ends { display: flex; justify-content: space-between; font-size: 0.82rem; font-weight: 600; }
.reading { color: var(--lamp); font: italic 1.05rem/1.5 var(--font-heading); }

/* On a phone the dials go below the score, so that Play is on the first screen. */
@media (width < 640px) {
  .dials { order: 1; margin-top: 0.5rem; }
}
