.mechanism { animation: appear 1.5s }

/* The notches are pale, as they are on the tracing sheet. */
.cut { fill: #fff6df; stroke: #fff6df; stroke-linejoin: round }

/* The teeth, and the latches' pegs. */
.brass { fill: #e0a92e; stroke: #5d3c0c; stroke-width: 1.3 }

.drawer-walls { fill: none; stroke: #a9c8ff77; stroke-width: 3 }
.hook { fill: #ff7a4d; stroke: #2a160c }
.hook, .drawer-walls { transition: translate calc(6 * var(--slide-time)) ease-in-out }
.hook.released { fill: #8fe3b4 }
.open { translate: 0 var(--drawer-travel) }

@keyframes appear {
  from { opacity: 0 }
}
