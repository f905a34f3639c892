.look-ahead { width: min(52rem, 100% - 0.6rem); max-width: none; text-align: start }
h2 { margin: 0; outline: none }
p { margin: 0.2rem 0 0; font-size: 0.9rem }

ol { display: grid; grid-template-columns: repeat(3, minmax(0, 1fr)); gap: 1rem; margin: 0.8rem 0 1rem; padding: 0; list-style: none }
li { margin: 0 }
.spring { display: grid; align-content: start; gap: 0.3rem 0.7rem }
.death { grid-column: 1 / -1; padding: 0.6rem 1rem; border-radius: var(--radius); color: white; background: #4b4039 }
h3 { grid-column: 1 / -1; margin: 0; font-size: 1.1rem; color: var(--rhubarb) }
svg { width: 100%; aspect-ratio: 1; border-radius: 0.8rem; background: #3b2a1e }

dl { display: grid; grid-template-columns: 1fr auto; align-content: start; gap: 0.1rem 0.4rem; margin: 0; font-size: 0.85rem; line-height: 1.3 }
dt { color: var(--muted-foreground) }
dd { margin: 0; font-weight: 600; text-align: end; white-space: nowrap }

@media (max-width: 36rem) {
  .look-ahead { padding: 0.8rem }
  ol { grid-template-columns: minmax(0, 1fr); gap: 0.6rem }
  .spring { grid-template-columns: repeat(2, minmax(0, 1fr)) }
  dl { font-size: 0.78rem }
}
