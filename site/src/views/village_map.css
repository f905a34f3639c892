.map { overflow: hidden; border-radius: 1rem; box-shadow: var(--lift) }
svg.village { display: block; width: 100% }
.spread { margin: 0.5rem 0 0; font: italic 1rem var(--font-heading); text-align: center }

.key { display: flex; flex-wrap: wrap; justify-content: center; gap: 0 1.2rem; margin: 0.1rem 0 0; font-size: 0.8rem; color: var(--muted-foreground) }
.key span::before { content: ""; display: inline-block; width: 1.2rem; margin: 0 0.35rem 0.25em 0; border-top: 2px solid var(--rhubarb) }
.key .passed-on::before { border-color: var(--leaf) }

/* On a small map the zoom buttons would cover a house, so they get a strip of their own. */
@media (max-width: 36rem), (56rem < width < 72rem) {
  svg.village { box-sizing: border-box; border-bottom: 2.6rem solid #d9e2b0 }
}

.home { fill: rgb(255 252 243 / 0.55); stroke: var(--rhubarb); stroke-width: 1.5; stroke-dasharray: 3 5 }
.descent {
  fill: none;
  stroke: var(--rhubarb);
  stroke-width: 3;
  stroke-linecap: round;
  opacity: 0.6;
  stroke-dasharray: 1;
  animation: travel 1.2s ease-out;
}
.passed-on { stroke: #2f6b27 }
@keyframes travel { from { stroke-dashoffset: 1 } }

.address { cursor: pointer; outline: none }
.reach { fill: transparent }
.address:hover .reach { fill: rgb(255 255 255 / 0.4) }
.address:focus-visible .reach { stroke: var(--ink); stroke-width: 3 }

.bubble { color: white }
.bubble > circle { stroke: white; stroke-width: 2 }
.for-plant > circle { fill: var(--leaf) }
.for-pie > circle { fill: var(--rhubarb) }
.rosette > circle { fill: var(--rosette) }
.rosette text { fill: var(--rosette); stroke: white; stroke-width: 4; paint-order: stroke; font: 700 18px var(--font-sans); text-anchor: middle }
