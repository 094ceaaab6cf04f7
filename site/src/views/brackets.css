/* If one bar's figures need a second row, the other bar's make room too. */
.brackets { display: grid; grid-template: 1fr auto auto / minmax(0, 1fr); }
.figures { grid-auto-flow: dense; min-height: 1.6rem; padding-top: 0.25rem; row-gap: 2px; }
.answers { height: 1.9rem; }

.bracket {
  container-type: inline-size;
  display: flex;
  align-items: center;
  justify-content: center;
  gap: 0.3rem;
  margin-inline: 1px;
  border: 2px solid var(--figure);
  color: var(--figure);
  font: 0.95rem/1 var(--font-heading);
  white-space: nowrap;
}

.figure { height: 1.35rem; border-top: 0; border-radius: 0 0 6px 6px; }

.answer {
  width: auto;
  min-width: 0;
  min-height: 0;
  padding: 0;
  border-bottom: 0;
  border-radius: 6px 6px 0 0;
  cursor: pointer;
}

.bracket.lit { background: color-mix(in srgb, var(--figure) 22%, transparent); }
.answer[aria-pressed="true"] { background: var(--figure); color: var(--inside); }
.pin { display: flex; font-size: 0.8rem; opacity: 0.7; rotate: 40deg; transition: rotate 150ms; }
[aria-pressed="true"] .pin { opacity: 1; rotate: 0deg; }
[aria-pressed="true"] .pin :global(svg) { fill: currentColor; }

.in-the-way { outline: 3px solid #ff6a45; outline-offset: 2px; animation: protest 110ms 4; }

@keyframes protest {
  25% { translate: -3px; }
  75% { translate: 3px; }
}

/* A bracket that crosses the bar line is drawn in two open halves. */
.runs-in { margin-left: 0; border-left: 0; border-start-start-radius: 0; border-end-start-radius: 0; }
.runs-on { margin-right: 0; border-right: 0; border-start-end-radius: 0; border-end-end-radius: 0; }

@container (width < 6.1rem) {
  .answer i { display: none; }
}

@container (width < 2.2rem) {
  .pin { display: none; }
}

.ribbons { display: block; width: 100%; height: 4.2rem; }

.ribbon {
  fill: var(--figure);
  fill-opacity: 0.17;
  stroke: var(--figure);
  stroke-opacity: 0.55;
  vector-effect: non-scaling-stroke;
  transition: fill-opacity 200ms;
  animation: appear 400ms;
}

.ribbon.lit { fill-opacity: 0.55; }

/* Where ribbons cross, pointing at an answer picks out its own. */
:global(.score:has(.answer:hover)) .ribbon:not(.lit) { opacity: 0.25; }

@keyframes appear {
  from { opacity: 0; }
}

/* They make room for practice's marks. */
:global(.bar:has(.marks)) .ribbons { height: 2.2rem; }

.signposts { display: none; }

.signpost {
  padding-inline: 0.3rem;
  border-radius: 4px;
  background: rgb(18 12 9 / 0.75);
  color: var(--cream);
  font: italic 0.8rem/1.05rem var(--font-heading);
}

.signpost b { color: var(--figure); font-style: normal; }

@media (width < 820px) {
  .ribbons { grid-area: 2 / 1; height: 2.2rem; }

  /* They stand at the edge where the ribbons leave. */
  .signposts { grid-area: 2 / 1; z-index: 1; display: grid; place-content: center end; justify-items: end; }
  :global(.second) .signposts { justify-content: start; justify-items: start; }
}

@media (forced-colors: active) {
  .ribbon { stroke: CanvasText; stroke-opacity: 1; }
}
