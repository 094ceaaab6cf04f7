/* How the page is rearranged while a practice is under way, so that the pads, the part and the tally
   are in view together. Each layout adds to the one before it:

   roomy    A mouse, and at least 820 by 500. Nothing moves.
   docked   Any touch screen, or a small one. The pads and the tally are fixed at its foot.
   small    Narrower than 820 or shorter than 500. The brackets and ribbons are put away too.
   cramped  Narrower than 820 and shorter than 640. Sideways, the bars are side by side, and
            upright, the other part is put away.

   820 is also where views/score.css puts one bar above the other, so change the two together.
   app.stet gives `main` the classes `practicing` and `part-player` or `part-tenant`. */

/* Docked */
@media (width < 820px), (height < 500px), (any-pointer: coarse) {
  main.practicing {
    --pads-height: min(7rem, 18dvh);
    --dock-height: calc(var(--pads-height) + 5.5rem);
    padding-bottom: calc(var(--dock-height) + 2rem);
  }

  main.practicing .drum {
    position: fixed;
    inset: auto 0 0;
    z-index: 2;
    display: flex;
    flex-direction: row-reverse;
    gap: 0.5rem;
    width: 100%;
    height: var(--pads-height);
    padding: 0 0.5rem 0.5rem;
    background: var(--card);
  }

  .practicing .drum > svg { display: none; }

  .practicing .drum .pad {
    position: static;
    flex: 1;
    height: auto;
    background: linear-gradient(135deg, #f3d29c, #d49c58);
    font-size: 1.15rem;
  }

  .practicing .drum .pad:active { background: #fff0d0; }

  .practicing .progress {
    position: fixed;
    inset: auto 0 var(--pads-height);
    z-index: 2;
    min-height: calc(var(--dock-height) - var(--pads-height));
    padding: 0.3rem 0.5rem;
    border-top: 2px solid #6e411d;
    background: var(--card);
  }

  /* views/practice_panel.stet scrolls to the marks, and this keeps them clear of the dock. */
  .practicing .marks { scroll-margin-bottom: var(--dock-height); }

  .practicing .toasts { --toasts-inset: 0.5rem 0 auto 0; }

  /* On a tablet the dials take the drum's place. Below 640, views/stage.css has no columns. */
  @media (width >= 640px) and (any-pointer: coarse) {
    .practicing .stage > .dials { grid-column: span 2; }
  }
}

/* Small */
@media (width < 820px), (height < 500px) {
  .practicing .brackets { display: none; }

  /* The tally is this size before and after a practice too. */
  .progress .news { font-size: 0.82rem; line-height: 1.3; }
}

/* Cramped */
@media (width < 820px) and (height < 640px) {
  @media (orientation: landscape) {
    .practicing .score { grid-template-columns: repeat(2, minmax(0, 1fr)); }
  }

  @media (orientation: portrait) {
    .practicing.part-player .tenant-part, .practicing.part-tenant .player-part { display: none; }
  }
}
