/* app.css fits the box below the masthead by --masthead-height, so whatever adds to that height
   belongs in this sum. test/layout.mjs measures it. If it changes, see the last rule in report.css. */
:global(:root) {
  --least-title-size: 1.6rem; /* its size wherever it's above the box */
  --title-leading: 1.15;
  --masthead-gap: 0.25rem;
  --masthead-button: 2rem; /* Stet's look sets this height, and the one for a finger below */
  --masthead-height:
    calc(var(--least-title-size) * var(--title-leading) + var(--masthead-gap) + var(--masthead-button));
}

@media (pointer: coarse) {
  :global(:root) { --masthead-button: 2.75rem }
}

header { grid-area: header; display: grid; grid-template-columns: 1fr auto; gap: var(--masthead-gap); align-items: center }
hgroup { display: contents }

/* app.css makes these two smaller on a phone on its side. */
h1 {
  grid-column: 1 / -1;
  margin: 0;
  font-size: clamp(var(--least-title-size), 2.4vw, 2.5rem);
  font-weight: 500;
  line-height: var(--title-leading);
}

p { margin: 0; color: var(--brass); font-size: 1.05rem; font-style: italic; line-height: 1.15 }

.row { --gap: 0.15rem }
.icon[aria-pressed]:not(:hover) { color: inherit; background: none }
