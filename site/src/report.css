/* Its height is fixed, so that nothing below jumps as the words change. */
.telling { min-height: 3.3rem; padding-left: 0.8rem; border-left: 3px solid var(--brass) }
.telling.blocked { border-color: var(--ember) }

p { margin: 0 }
.report { font-size: 1.25rem; line-height: 1.35 }
.advice, .tally { color: var(--faded) }

@media (max-width: 70rem) {
  .telling { min-height: 4.4rem }
  .report { font-size: 1.05rem }
}

/* Here app.css may leave room for just one line of advice. If a wide font needs two, the words rise. */
@media (38rem <= width <= 56rem) and (48rem <= height < 54rem) {
  .telling { height: 4.4rem; padding-bottom: calc(2.98rem - 1lh); align-content: unsafe end }
}
