.diary { columns: 24rem; column-gap: 1.5rem; margin: 0; padding: 0; list-style: none }
li { display: flex; gap: 0.8rem; margin: 0; padding: 0.4rem 0; border-top: 1px solid #e0d3b4; break-inside: avoid }
b { font-family: var(--font-heading); color: var(--rhubarb) }
p { margin: 0; font-size: 0.9rem }
