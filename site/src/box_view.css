/* The viewBox in box_view.stet is 732 by 816, so the box is 0.8971 as wide as it's tall. app.css turns
   a height into a width by these. Both are rounded down, so that the box never overruns that height. */
:global(:root) {
  --box-shape: 0.897; /* above the report, where every pixel counts */
  --loose-box-shape: 0.89; /* beside the report, where it leaves a few to spare */
}

.frame { position: relative }

.box {
  --drawer-travel: 170px;
  display: block;
  width: 100%;
  overflow: visible;
  /* A finger that goes up scrolls the page, where the browser can tell that from a tug downward. */
  touch-action: none;
  touch-action: pan-down;
  user-select: none;
  -webkit-user-select: none;
  -webkit-tap-highlight-color: transparent;
}

/* This lies over the lid, so a finger there scrolls either way. */
.scroll-patch { position: absolute; inset: 14% 16% 24% }

/* The box draws back to make room for its drawer. */
.whole { transform-origin: 0 -356px }
.whole.open { scale: 0.84 }

@media (prefers-reduced-motion: no-preference) {
  .whole { transition: scale 900ms ease-in-out }
}

.clear { --label: #fff0d0 }
.clear .lid { opacity: 0.06; transition: opacity 1.5s }
.glass { fill: #d6f0ff0d; stroke: #fff0d088; stroke-width: 1.5 }
.vellum { fill: #f8f0dc; opacity: 0.88 }

.shiver, .knock { pointer-events: none }
.shiver { fill: #ff7a4d55; stroke: #ffb08f; stroke-width: 2; opacity: 0.55; transition: opacity 500ms }
.shiver.strong { opacity: 1; transition: none }
.knock { fill: none; stroke: #fff3df; stroke-width: 3; filter: drop-shadow(0 0 5px #ff5a24) }
