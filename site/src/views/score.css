.score {
  --gutter: 4rem;
  --rule: rgb(255 225 180 / 0.05);
  --beat-rule: rgb(255 225 180 / 0.17);
  display: grid;
  grid-template-columns: calc(50% + var(--gutter) / 2) minmax(0, 1fr);
  overflow: hidden;
  border-radius: 12px;
  background: var(--inside);
  box-shadow: 0 0 0 4px #6e411d, 0 18px 40px rgb(0 0 0 / 0.5);
  user-select: none;
}

.bar { position: relative; display: flex; flex-direction: column; }
.bar > :global(.brackets) { flex: 1; }
.bar > :global(*) { padding-left: var(--gutter); }

/* Every row of a bar lies on the same sixteen columns. */
.bar :global(.lane) {
  position: relative;
  display: grid;
  grid-template-columns: repeat(16, minmax(0, 1fr));
}

.bar :global(.lane-title) {
  position: absolute;
  inset: 0 100% 0 calc(-1 * var(--gutter));
  display: flex;
  align-items: center;
  padding-left: 0.6rem;
  font-size: 0.78rem;
}

.bar :global(.cell) {
  display: grid;
  grid-template-columns: 100%;
  place-items: center;
  min-width: 0;
  box-shadow: inset 1px 0 var(--rule);
}

.bar :global(.cell.beat) { box-shadow: inset 1px 0 var(--beat-rule); }

.bar :global(.note) {
  width: min(1.3rem, 70%);
  aspect-ratio: 1;
  border-radius: 50%;
  background: currentColor;
  transition: scale 120ms, opacity 120ms;
}

.bar :global(.note.slap) { border-radius: 18%; transform: rotate(45deg) scale(0.78); }
.bar :global(.note.accented) { scale: 1.22; }

.overlay { position: absolute; inset: 0; display: grid; pointer-events: none; will-change: transform; }

.playhead {
  border-radius: 4px;
  background: rgb(255 240 200 / 0.2);
  box-shadow: 0 0 14px rgb(255 212 137 / 0.35);
}

.shade { background: rgb(18 12 9 / 0.5); }
.stretch-frame { border: solid #2fa898; border-width: 3px 0; }
.stretch-frame.opens { border-left-width: 3px; }
.stretch-frame.closes { border-right-width: 3px; }

@media (width >= 820px) {
  .second { --gutter: 0px; }
  .second :global(.lane-title) { display: none; }

  .second::after {
    content: "";
    position: absolute;
    inset: 0 auto 0 -1px;
    border-left: 3px solid rgb(138 84 38 / 0.7);
    pointer-events: none;
  }
}

/* One bar goes above the other. practice_layout.css goes by this width too. */
@media (width < 820px) {
  .score { --gutter: 2.5rem; grid-template-columns: minmax(0, 1fr); }
  .bar :global(.lane-title) { padding-left: 0.25rem; font-size: 0.65rem; }
}

@media (forced-colors: active) {
  .playhead { border: 3px solid Highlight; background: none; }
}
