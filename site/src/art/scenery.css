.meadow { fill: #d9e2b0 }
.field { fill: #cdd99e }
.ploughed { fill: #e6dba6 }
.river, .ripple, .verge, .lane, .rails, .bridge, .trunk, .stems { fill: none; stroke-linecap: round }
.river { stroke: #9cc6d2; stroke-width: 26 }
.ripple { stroke: #d3e9ec; stroke-width: 2; stroke-dasharray: 16 34 }
.verge { stroke: #c4b98d; stroke-width: 17 }
.lane { stroke: #f6eed6; stroke-width: 13 }
.rails { stroke: #8b7d68; stroke-width: 8; stroke-dasharray: 2 7; stroke-linecap: butt }
.green { fill: #b9d08a; stroke: #f6eed6; stroke-width: 12 }
.pond { fill: #9cc6d2 }
.bridge { stroke: #8b7d68; stroke-width: 4 }
.church { fill: #b9b2a2; stroke: #7b7066; stroke-width: 1.5; stroke-linejoin: round }
.trunk { stroke: #8a7654; stroke-width: 3 }
.tree { fill: #a3bb7b }

.wall { fill: #fffaf0; stroke: #7b7066; stroke-width: 1.5 }
.roof { fill: #9a9388; stroke: #6b6258; stroke-width: 1.5; stroke-linejoin: round; transition: fill 0.6s }
.has-rhubarb .roof { fill: #c93558; stroke: #8c1837 }
.door { fill: #7b7066 }
.plot { fill: #8a6c4a }
.stems { stroke: var(--rhubarb); stroke-width: 3.5 }
.clump circle { fill: #3f7d36; stroke: #27541f; stroke-width: 1.2 }
.clump { animation: come-up 0.8s var(--settle) }
@keyframes come-up { from { scale: 0 } }

text {
  fill: var(--ink);
  stroke: #e4eac4;
  stroke-width: 4;
  stroke-linejoin: round;
  paint-order: stroke;
  font: italic 18px var(--font-heading);
  text-anchor: middle;
}
