.map { overflow: hidden; border-radius: 1rem; box-shadow: var(--lift) }
svg.village { display: block; width: 100% }
.spread { margin: 0.5rem 0 0; font: italic 1rem var(--font-heading); text-align: center }

.home { fill: rgb(255 252 243 / 0.55); stroke: var(--rhubarb); stroke-width: 1.5; stroke-dasharray: 3 5 }
.descent {
  fill: none;
  stroke: var(--rhubarb);
  stroke-width: 3;
  stroke-linecap: round;
  opacity: 0.6;
  stroke-dasharray: 1;
  animation: travel 1.2s ease-out;
}
.passed-on { stroke: #2f6b27 }
@keyframes travel { from { stroke-dashoffset: 1 } }

.address { cursor: pointer; outline: none }
.reach { fill: transparent }
.address:hover .reach { fill: rgb(255 255 255 / 0.4) }
.address:focus-visible .reach { stroke: var(--ink); stroke-width: 3 }

.bubble { color: white }
.bubble > circle { stroke: white; stroke-width: 2 }
.for-plant > circle { fill: var(--leaf) }
.for-pie > circle { fill: var(--rhubarb) }
