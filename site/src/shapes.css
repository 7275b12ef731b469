@media (prefers-reduced-motion: no-preference) {
  .sliding { transition: translate 140ms ease-out }
}
