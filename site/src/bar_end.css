/* A finger here drags the bar, and never scrolls. touch-action isn't heeded on an inline element. */
.bar-end { display: block; touch-action: none; cursor: grab; outline: none }
.bar-end:active { cursor: grabbing }
.bar-end[aria-disabled=true] { opacity: 1; pointer-events: none }
.bar-end text { font-size: 23px; font-weight: 700; text-anchor: middle; fill: var(--label, #351a0b) }
.reach, .pad { fill: transparent }
.arrow { fill: none; stroke: #351a0b99; stroke-width: 2.5; stroke-linecap: round; stroke-linejoin: round }
.chalked .arrow { translate: -4px }
.hinted .pad { fill: #b8ffd9aa; stroke: #eafff4; stroke-width: 3; filter: drop-shadow(0 0 8px #5dffb0) }
.bar-end:focus-visible .pad { fill: #ffffff40; stroke: #fff; stroke-width: 3 }

@media (hover: hover) {
  .bar-end:hover .pad { fill: #ffffff40 }
}
