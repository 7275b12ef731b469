.bar-end { cursor: grab; outline: none }
.bar-end:active { cursor: grabbing }
.bar-end text { font-size: 23px; font-weight: 700; text-anchor: middle; fill: #351a0b }
.reach, .pad { fill: transparent }
.arrow { fill: none; stroke: #351a0b99; stroke-width: 2.5; stroke-linecap: round; stroke-linejoin: round }
.bar-end:focus-visible .pad { fill: #ffffff40; stroke: #fff; stroke-width: 3 }

@media (hover: hover) {
  .bar-end:hover .pad { fill: #ffffff40 }
}
