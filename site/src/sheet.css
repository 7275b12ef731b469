/* app.css rearranges the sheet where it has only the room beside the box. */
section {
  --close-up-width: 168px;
  display: grid;
  grid-template-columns: minmax(0, 1fr) var(--close-up-width);
  gap: 0.5rem 0.9rem;
  align-items: center;
  padding: 0.9rem;
}

.plan { width: 100%; user-select: none; -webkit-tap-highlight-color: transparent }
text { font-size: 20px; font-weight: 700; text-anchor: middle; dominant-baseline: central; fill: #5d4426 }
.blamed { fill: #d13c10 }

.crossing { fill: transparent; stroke-width: 2; cursor: pointer }
.crossing:hover { stroke: #2f5d8055 }
.crossing.chosen { stroke: #2f5d80 }

.margin { display: grid; gap: 0.3rem 1rem }
.picker { display: flex; gap: 0.5rem; align-items: center; justify-content: center; margin-bottom: 0.5rem }
.picker, select { color: #2f5d80; font-size: 1rem; font-weight: 700 }
select { width: auto; min-height: 0; padding-block: 0.1rem; border-color: #2f5d80; background-color: transparent }

p, .key { margin: 0; font-size: 0.85rem; line-height: 1.25 }
p { margin-bottom: 0.4rem; font-style: italic }
.key { display: grid; gap: 2px; padding: 0 }
.key li { display: flex; gap: 0.5rem; align-items: center; margin: 0 }
.key span { width: 15px; height: 15px }

.options { --gap: 0.5rem 1.75rem }

@media (max-width: 34rem), (56rem < width < 70rem) {
  section { grid-template-columns: minmax(0, 1fr) }
  .margin { grid-row: 1; grid-template-columns: var(--close-up-width) 1fr; align-items: center }
}
