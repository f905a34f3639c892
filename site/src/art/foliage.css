.foliage { animation: come-up 0.8s var(--settle) }
@keyframes come-up { from { scale: 0.15 } }

.stalk, .shine, .veins { fill: none; stroke-linecap: round }
.stalk { stroke: #b3163f; stroke-width: 6.5 }
.shine { stroke: #f0728c; stroke-width: 1.6 }
.green { fill: #4b8a3a; stroke: #2a5a26; stroke-width: 1.5; stroke-linejoin: round }
.blade:nth-child(3n) .green { fill: #5c9c42 }
.blade:nth-child(3n + 1) .green { fill: #3f7d36 }
.veins { stroke: #e9a79b; stroke-width: 1.5; opacity: 0.8 }

.is-crowded .stalk { stroke-width: 4 }
.is-crowded .blade:nth-child(3n) .green { fill: #93a23f }
