.mat {
  position: relative;
  min-height: 0;
  overflow: hidden;
  cursor: crosshair;
  touch-action: none;
  user-select: none;
  outline-offset: -4px;
}
.mat.is-spent { cursor: default }
svg { position: absolute; inset: 0; width: 100%; height: 100%; pointer-events: none }
.pieces { filter: drop-shadow(0 10px 9px rgb(0 0 0 / 0.45)); will-change: transform }

.piece { transition: translate 0.45s var(--settle) }
@starting-style { .piece { translate: 0 0 !important } }

.scar { stroke: #b3123a; stroke-width: 4.5; stroke-linecap: round }
.stump { fill: #4f433b; stroke: #b5a595; stroke-width: 1.5 }
.stroke { stroke: white; stroke-width: 2.5; stroke-linecap: round }
.stroke-end { fill: white }
.reach { stroke: #fff3c9; stroke-width: 5; stroke-dasharray: 9 5; opacity: 0.85 }
.doomed { fill: rgb(20 0 0 / 0.55); stroke: #ffe14d; stroke-width: 3 }
.cursor { fill: none; stroke: white; stroke-width: 3 }

.tag circle { fill: var(--barren); stroke: #fffaf0; stroke-width: 2 }
.tag.sprouts circle { fill: var(--leaf) }
.tag text { fill: white; font: 700 15px var(--font-sans); text-anchor: middle; dominant-baseline: central }
