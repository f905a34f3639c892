header { display: flex; flex-wrap: wrap; align-items: center; gap: 0.3rem 2rem; padding: 0.9rem 0 0.8rem }
h1 { margin: 0 auto 0 0; font-size: clamp(1.45rem, 4vw, 2.1rem) }
em { color: var(--rhubarb) }

dl { display: flex; gap: 1.8rem; margin: 0 }
dt { font-size: 0.7rem; letter-spacing: 0.08em; text-transform: uppercase; color: var(--muted-foreground) }
dd { margin: 0; font: 700 1.3rem/1.1 var(--font-heading); font-variant-numeric: lining-nums }

.menu { display: flex }

@media (max-width: 40rem) {
  header { justify-content: space-between; column-gap: 0.5rem }
  h1 { width: 100% }
  dl { gap: 1rem }
}
