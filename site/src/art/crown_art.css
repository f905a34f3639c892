.supplies { position: absolute; width: 0; height: 0 }

.crown path { fill-rule: evenodd; stroke-linejoin: round }
.crown .trailing-roots { fill: #96602f; fill-rule: nonzero; stroke: #4a2a12; stroke-width: 1.2 }
.underside { fill: #573116; stroke: #573116; stroke-width: 1 }
.cut-root { fill: #ffd070; stroke: #ffd070; stroke-width: 4 }
.cut-wood { fill: #a8957f; stroke: #a8957f; stroke-width: 4 }
.cut-rot { fill: #3d2c38; stroke: #3d2c38; stroke-width: 4 }

.flesh { filter: url(#lumpy) }
.root { fill: var(--root) }
.ring { fill: rgb(105 48 14 / 0.1); stroke: rgb(70 32 10 / 0.22); stroke-width: 3 }
.wood { fill: var(--wood); stroke: #45372c; stroke-width: 3 }
.rot { fill: var(--rot); stroke: rgb(52 48 28 / 0.75); stroke-width: 5 }

.outline, .outline-shadow { fill: none; stroke-linejoin: round; vector-effect: non-scaling-stroke }
.outline-shadow { stroke: rgb(20 10 0 / 0.5); stroke-width: 3.5 }
.outline { stroke: white; stroke-width: 1.8; stroke-dasharray: 5 3 }

.collar { fill: rgb(60 22 8 / 0.55) }
.leaf { fill: #d9d85a; stroke: #8a3a1b; stroke-width: 0.8 }
.bulb { fill: url(#bud); stroke: #650a22; stroke-width: 0.8 }
.scales { fill: none; stroke: #7a0c28; stroke-width: 0.8; stroke-linecap: round; opacity: 0.7 }
.bud-dead .leaf { display: none }
.bud-dead .bulb { fill: #4f433b; stroke: #b5a595; scale: 0.8 }
.bud-dead .scales { stroke: #17110e; scale: 0.8 }
