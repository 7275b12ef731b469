header { grid-area: header; display: grid; grid-template-columns: 1fr auto; gap: 0.25rem; align-items: center }
hgroup { display: contents }
h1 { grid-column: 1 / -1; margin: 0; font-size: clamp(1.6rem, 2.4vw, 2.5rem); font-weight: 500; line-height: 1.15 }
p { margin: 0; color: var(--brass); font-size: 1.05rem; font-style: italic; line-height: 1.15 }

.row { --gap: 0.15rem }
.icon[aria-pressed]:not(:hover) { color: inherit; background: none }

/* A phone on its side needs the height for the report. */
@media (orientation: landscape) and (max-height: 30rem) and (max-width: 64rem) {
  h1 { font-size: 1.15rem }
  p { font-size: 0.9rem }
}
