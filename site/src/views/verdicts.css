.marks { background: #241813; }
.marked { display: grid; grid-template: 1.25rem 0.75rem / 100%; place-items: center; }
.mark { display: flex; }
.mark.extra { grid-row: 2; font-size: 0.85rem; font-weight: 700; line-height: 0.75rem; }
.mark.old { opacity: 0.6; }

.sign { display: flex; }
.sign :global(svg) { width: 1.05rem; height: 1.05rem; stroke-width: 3; }
.right { color: #8fe388; }
.early, .late { color: var(--lamp); }
.wrong_sound, .missed { color: #ff8a70; }
.extra { color: #c3caff; }

.round-tally { display: flex; flex-wrap: wrap; gap: 0 0.8em; font-variant-numeric: tabular-nums; }
.round-tally b { color: var(--cream); }
.total { display: flex; align-items: center; gap: 0.2rem; white-space: nowrap; }
.total.zero { color: var(--muted-foreground); }

@media (forced-colors: active) {
  .mark.old { opacity: 0.7; }
}
