.channel { fill: #140a06; stroke: #140a06; stroke-width: 4 }

/* --x and --y say which way the bar slides. */
.bar { --x: 1px; --y: 0px }
.bar.numbered { --x: 0px; --y: 1px }

.wood { fill: url(#maple); transition: opacity 1.5s }
.numbered .wood { fill: url(#cherry) }
.wood.clear { opacity: 0.3 }
.numbered .wood.clear { opacity: 0.52 }

.edge { fill: url(#rounding); stroke: #2a160c; transition: stroke 200ms }
.edge.clear { stroke: #ffe3b488 }
.blocker .edge { fill: #ff5a2452; stroke: var(--ember); stroke-width: 4 }

@media (prefers-reduced-motion: no-preference) {
  .trembling { animation: tremble 85ms linear infinite }
  .straining { animation: strain 220ms ease-out }
}

@keyframes tremble {
  25% { translate: calc(2.5 * var(--y)) calc(2.5 * var(--x)) }
  75% { translate: calc(-2.5 * var(--y)) calc(-2.5 * var(--x)) }
}

/* A tooth has 3 units of play in its notch, so a stuck bar gives by just that much. */
@keyframes strain {
  30% { translate: calc(3 * var(--strain) * var(--x)) calc(3 * var(--strain) * var(--y)) }
}
