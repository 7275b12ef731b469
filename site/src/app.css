/* The page has three layouts. They size the box from the window's height, by measures that
   masthead.css, box_view.css and report.css each give of their own part. */

/* The box is as tall as the window allows, with everything else beside it. */
main {
  --slide-time: 0s;
  --page-margin: 1.25rem; /* above the masthead */
  --page-gap: 0.75rem; /* between the grid's rows */
  --spare: 0.5rem; /* kept clear at the foot of the window */
  --room-for-box: calc(100dvh - 2 * var(--page-margin) - var(--spare));
  display: grid;
  grid-template:
    "stage header" auto
    "stage desk" 1fr
    / minmax(0, max(24rem, calc(var(--room-for-box) * var(--loose-box-shape))))
      min(45vw, max(41rem, 72dvh));
  gap: var(--page-gap) 2.25rem;
  justify-content: center;
  padding: var(--page-margin) 1.5rem;
  color: inherit;
  background: none;
  outline: none;
}

/* Bars glide only for a real move. If they glided to a distant pose, they'd pass through each other. */
@media (prefers-reduced-motion: no-preference) {
  main.moving { --slide-time: 140ms }
}

.stage { grid-area: stage; position: sticky; top: var(--page-margin); align-self: start }
.desk { grid-area: desk; display: flex; flex-direction: column; gap: 0.75rem; min-width: 0 }

/* In a narrow window the masthead, the box and the report are one above another. */
@media (width <= 56rem) {
  main {
    --page-margin: 0.75rem;
    grid-template: "header" "stage" "desk" / minmax(0, 38rem);
    padding: var(--page-margin) 0.75rem 2rem;
  }

  .stage { position: static }
}

/* From 500 px each way, all three have to fit. The box keeps its width if the last line of advice
   fits below it. Otherwise it shrinks to leave the report its whole height. The 999 makes that a
   jump. The last rule in report.css has two heights that are worked out from these sums. */
@media (500px <= width <= 56rem) and (height >= 500px) {
  .stage {
    --room-for-box-and-report:
      calc(100svh - var(--page-margin) - var(--masthead-height) - 2 * var(--page-gap));
    --advice: 2lh;
    --words: calc(var(--report-line) + var(--advice));
    --widest: calc((var(--room-for-box-and-report) - var(--words)) * var(--box-shape));
    --shrunk:
      calc((var(--room-for-box-and-report) - var(--report-height) - var(--spare)) * var(--box-shape));
    width: clamp(var(--shrunk), 100% + (var(--widest) - 100%) * 999, 100%);
    max-width: 100%;
    justify-self: center;
  }

  /* The longest advice fits on one line here. */
  @media (width >= 38rem) { .stage { --advice: 1lh } }
}

/* On a phone on its side, or in a small, wide window, the box stays put while the rest scrolls beside
   it. A query can't be named and shared, so the sheet's and the masthead's changes are here too. */
@media (orientation: landscape) and (height <= 30rem) and (width <= 64rem),
  (46rem <= width <= 56rem) and (500px <= height <= 38rem) {
  main {
    --page-margin: 0.5rem;
    --page-gap: 0.4rem;
    --room-for-box: calc(100svh - 2 * var(--page-margin));
    grid-template:
      "stage header" auto
      "stage desk" 1fr
      / min(50%, calc(var(--room-for-box) * var(--loose-box-shape))) minmax(0, 1fr);
    column-gap: 1rem;
    padding: var(--page-margin) 0.75rem;
  }

  .stage { position: sticky; width: 100% }
  .desk { gap: var(--page-gap) }

  /* The sheet has only the room beside the box. */
  .desk :global(.tracing-sheet) { display: flex; flex-wrap: wrap; justify-content: center }
  .desk :global(.plan) { flex: 1 1 14rem; min-width: 0; max-height: calc(100svh - 2rem) }
  .desk :global(.margin) { order: 1; grid-template-columns: var(--close-up-width) }

  /* A phone needs the masthead's height for the report. A window has enough for both. */
  @media (height <= 30rem) {
    main > :global(header h1) { font-size: 1.15rem }
    main > :global(header p) { font-size: 0.9rem }
  }
}
