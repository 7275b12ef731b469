/* Its height is fixed, so that nothing below jumps as the words change. */
.telling { min-height: 3.3rem; padding-left: 0.8rem; border-left: 3px solid var(--brass) }
.telling.blocked { border-color: var(--ember) }

p { margin: 0 }
.report { font-size: 1.25rem; line-height: 1.35 }
.advice, .tally { color: var(--faded) }

@media (max-width: 70rem) {
  .telling { min-height: 4.4rem }
  .report { font-size: 1.05rem }
}
