/* The box is as tall as the window allows, with everything else beside it. */
main {
  --slide-time: 0s;
  display: grid;
  grid-template:
    "stage header" auto
    "stage desk" 1fr
    / minmax(0, max(24rem, calc((100dvh - 3rem) * 0.89))) min(45vw, max(41rem, 72dvh));
  gap: 0.75rem 2.25rem;
  justify-content: center;
  padding: 1.25rem 1.5rem;
  color: inherit;
  background: none;
  outline: none;
}

/* Bars glide only for a real move. If they glided to a distant pose, they'd pass through each other. */
@media (prefers-reduced-motion: no-preference) {
  main.moving { --slide-time: 140ms }
}

.stage { grid-area: stage; position: sticky; top: 1.25rem; align-self: start }
.desk { grid-area: desk; display: flex; flex-direction: column; gap: 0.75rem; min-width: 0 }

@media (max-width: 56rem) {
  main { grid-template: "header" "stage" "desk" / minmax(0, 38rem); padding: 0.75rem 0.75rem 2rem }
  .stage { position: static }
}

/* In a small window the box keeps its width if the last line of advice fits below it. Otherwise it
   shrinks to leave the report its whole height. The 999 makes that a jump. */
@media (500px <= width <= 56rem) and (height >= 500px) {
  .stage {
    --masthead: 6.34rem;
    --words: calc(1.42rem + 2lh);
    --widest: calc((100svh - var(--masthead) - var(--words)) * 0.897);
    --shrunk: calc((100svh - var(--masthead) - 4.9rem) * 0.897);
    width: clamp(var(--shrunk), 100% + (var(--widest) - 100%) * 999, 100%);
    max-width: 100%;
    justify-self: center;
  }

  @media (pointer: coarse) { .stage { --masthead: 7.09rem } }
  @media (width >= 38rem) { .stage { --words: calc(1.42rem + 1lh) } }
}

/* On a phone on its side, or in a small, wide window, the box stays put while the rest scrolls. */
@media (orientation: landscape) and (max-height: 30rem) and (max-width: 64rem),
  (46rem <= width <= 56rem) and (500px <= height <= 38rem) {
  main {
    grid-template:
      "stage header" auto
      "stage desk" 1fr
      / min(50%, calc((100svh - 1rem) * 0.89)) minmax(0, 1fr);
    gap: 0.4rem 1rem;
    padding: 0.5rem 0.75rem;
  }

  .stage { position: sticky; top: 0.5rem; width: 100% }
  .desk { gap: 0.4rem }
}
