h2 { outline: none }
b { color: var(--brass) }

.cutaways { display: grid; grid-template-columns: repeat(3, 1fr); gap: 1rem }
figure { margin: 0; text-align: center }
svg { width: 100%; max-width: 8.5rem; margin-inline: auto }
figcaption { font-size: 0.9rem; line-height: 1.25 }

ul { padding: 0 }
li { display: flex; gap: 0.5rem; align-items: center }
