/* Each place has a cell of its own, so that none moves as the distances change. */
.places { display: grid; grid-template-columns: repeat(auto-fill, minmax(8.6rem, 1fr)); gap: 0.3rem; outline: none }
.places > button { height: auto; padding-inline: 0.3rem }
ul { display: contents }

li { display: flex; align-items: center; margin: 0; border: 1px solid #ffffff2e; border-radius: var(--radius) }
li.here { border-color: var(--brass) }

.place { flex: 1; display: grid; gap: 0; justify-content: start; padding: 0.15rem 0 0.15rem 0.55rem; line-height: 1.15; white-space: nowrap; text-align: start }
li:not(.here) .place:hover b { text-decoration: underline }
small { color: var(--faded); font-size: 0.85rem }
