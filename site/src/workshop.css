.grades { display: grid; grid-template-columns: repeat(auto-fit, minmax(9.5rem, 1fr)); gap: 0.5rem }
.grade { flex-direction: column; gap: 0; height: auto; padding: 0.9rem 0.4rem }
.grade b { margin-bottom: 0.25rem; font-size: 1.15rem; color: var(--brass) }
.dropped { color: var(--brass) }

h3 + p { margin-top: 0 }
ul { max-height: 13rem; padding: 3px; overflow-y: auto; list-style: none }
li button { justify-content: space-between; width: 100%; font-size: 1rem }
