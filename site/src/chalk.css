rect { fill: #20282a }
path { fill: none; stroke: #fff; stroke-width: 4.5; stroke-linecap: round; stroke-linejoin: round }
[data-forecast=stopped] path { stroke: #ffa184 }
[data-forecast=sure] path { stroke: #9dffc4 }
[data-forecast=doubtful] path { stroke: #ffe07a }
[data-forecast=hopeful] path { stroke: #a8dcff }

/* Most pushes are untried, so that mark is the quietest. */
[data-forecast=untried] rect { fill: #5d5a50 }

.chalk-key { display: flex; flex-wrap: wrap; gap: 0.15rem 0.6rem; margin: 0; padding: 0 }
li { display: flex; gap: 0.2rem; align-items: center; margin: 0; color: var(--faded); font-size: 0.85rem }
svg { flex: none; width: 1.1rem }
