.front { cursor: pointer; outline: none }
.stringing { fill: none; stroke: #e0c59080 }
.handle, .handle-shadow { fill: none; stroke: #e2b75f; stroke-width: 6; stroke-linecap: round }
.handle-shadow { stroke: #0008 }
.front:hover .handle { stroke: #ffe9ac }
.front:focus-visible .stringing { stroke: #fff; stroke-width: 3 }
.slate { fill: #20282a }
.latch-chalk text { font-size: 36px; font-weight: 700; text-anchor: middle; fill: #fff }

.drawer { transition: translate calc(6 * var(--slide-time)) ease-in-out }
.drawer.open { translate: 0 var(--drawer-travel) }

@media (prefers-reduced-motion: no-preference) {
  .rattling { animation: rattle 160ms 2 }
}

@keyframes rattle {
  40% { translate: 0 3px }
}
