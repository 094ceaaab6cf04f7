.tenant-part { padding-bottom: 0.5rem; }
.cell { height: 2.1rem; }

/* The player has accented these steps, so the tenant keeps off them. */
.barred {
  background: repeating-linear-gradient(135deg, rgb(232 104 72 / 0.26) 0 2px, transparent 2px 7px);
}

.knock { color: var(--figure); }

/* Forced colors would drop these backgrounds. A ring marks an accent, since a theme may have few colors. */
@media (forced-colors: active) {
  .barred, .knock { forced-color-adjust: none; }
  .barred { background: repeating-linear-gradient(135deg, CanvasText 0 1.5px, transparent 1.5px 7px); }
  .knock { color: CanvasText; }
  .knock.accented { color: Highlight; outline: 2px solid CanvasText; outline-offset: 1px; }
}
