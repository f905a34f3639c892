h2 { outline: none }
dl { margin: 0 0 1rem }
dt { margin-top: 0.7rem; font: 700 1.05rem var(--font-heading); color: var(--rhubarb) }
dd { margin: 0; font-size: 0.92rem }
