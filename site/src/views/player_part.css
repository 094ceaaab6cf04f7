.player-part {
  --rule: rgb(74 38 12 / 0.13);
  --beat-rule: rgb(74 38 12 / 0.4);
  color: var(--ink);
  background:
    repeating-linear-gradient(rgb(120 64 20 / 0.06) 0 1px, transparent 1px 7px),
    repeating-linear-gradient(rgb(255 240 210 / 0.12) 0 3px, transparent 3px 17px),
    linear-gradient(#edc78e, #dfae6d);
  border-bottom: 5px solid #8a5426;
}

.counts {
  height: 1.7rem;
  font-size: 0.75rem;
}

.count {
  display: grid;
  place-items: center;
  color: #6b421c;
}

.count.beat {
  color: var(--ink);
  font-size: 0.95rem;
  font-weight: 700;
}

.count.now { border-radius: 0 0 6px 6px; background: var(--ink); color: var(--cream); }

.cell {
  height: 2.25rem;
  min-height: 0;
  padding: 0;
  border-radius: 0;
  color: inherit;
  opacity: 1;
  cursor: pointer;
  touch-action: manipulation;
}

.accent-lane .cell { height: 1.5rem; }
.cell:hover { background: rgb(255 246 224 / 0.4); }
.cell[aria-disabled="true"] { background: none; cursor: default; }
.cell:focus-visible { outline: 2px solid var(--ink); outline-offset: -2px; }

/* An empty cell shows a pinhole, and a ghost of its note under the pointer. */
.cell[aria-pressed="false"] .note { opacity: 0.28; scale: 0.22; }

@media (hover: hover) {
  .cell[aria-pressed="false"]:hover .note { scale: 1; }
}

.accent-mark {
  width: 0.55rem;
  height: 0.55rem;
  border: solid;
  border-width: 2.5px 2.5px 0 0;
  transform: translateX(-2px) scaleX(1.5) rotate(45deg);
}

.cell[aria-pressed="false"] .accent-mark { opacity: 0.2; }
.cell[aria-pressed="true"] .accent-mark, .note.accented { color: var(--accent-ink); }

.spaces { height: 1.15rem; }

.open-space {
  display: flex;
  align-items: center;
  gap: 0.25rem;
  margin-inline: 3px;
  overflow: hidden;
  color: #5d3815;
  font: italic 0.75rem/1 var(--font-heading);
}

.open-space::before, .open-space::after {
  content: "";
  flex: 1;
  border-top: 1px dashed;
}

@media (forced-colors: active) {
  .count.now { forced-color-adjust: none; background: Highlight; color: HighlightText; }
  .cell[aria-pressed="true"] :is(.note, .accent-mark) { color: HighlightText; }
}
