/* Its height is fixed, so that nothing below jumps as the words change. */
.telling { min-height: 3.3rem; padding-left: 0.8rem; border-left: 3px solid var(--brass) }
.telling.blocked { border-color: var(--ember) }

p { margin: 0 }
.report { font-size: 1.25rem; line-height: 1.35 }
.advice, .tally { color: var(--faded) }

/* app.css fits the box above the report by these two measures, which test/layout.mjs checks. */
@media (width <= 70rem) {
  :global(:root) {
    --report-line: 1.42rem; /* 1.05rem of type on a line of 1.35, rounded up */
    --report-height: 4.4rem; /* that line and two of advice, with a little to spare */
  }

  .telling { min-height: var(--report-height) }
  .report { font-size: 1.05rem }
}

/* Here app.css may leave room for just one line of advice. If a wide font needs two, the words rise,
   since the padding takes all the height but those two lines'.

   A query can't use a variable, so its heights are worked out by hand from app.css. Each is the
   page's margin and two gaps (2.25rem), the masthead, the box and the report:
   - Under 48rem the box always shrinks, which leaves room. A mouse's masthead (4.09rem), the
     narrowest box beside a scroll bar (39.6rem tall) and two lines (2.76rem) need 48.7rem.
   - From 54rem there's room anyway. A finger's masthead (4.84rem), the widest box (42.4rem tall)
     and the whole report (4.4rem) need 53.9rem. */
@media (38rem <= width <= 56rem) and (48rem <= height < 54rem) {
  .telling {
    height: var(--report-height);
    padding-bottom: calc(var(--report-height) - var(--report-line) - 1lh);
    align-content: unsafe end;
  }
}
