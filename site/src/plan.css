.plan { flex: 1 0 10rem; width: 100%; min-height: 0; max-height: 14rem; user-select: none }

.walls { fill: none; stroke: #5d5560; stroke-width: 0.3 }
.step { stroke: #3d3744; stroke-width: 0.08 }
.block { fill: #48414d }
.north { fill: var(--faded); font-size: 0.9px; text-anchor: middle }

.chalk { stroke: #f4f0e6; stroke-width: 0.11; stroke-linecap: round }

.chalk, .sunbeam, .sight, .you { pointer-events: none }
.sunbeam { stroke-width: 0.28 }
.window { stroke-width: 0.4 }
.ray { stroke-width: 0.08; opacity: 0.6 }

.sight { fill: #35e8cf30 }
.you { fill: #35e8cf; stroke: var(--dusk); stroke-width: 0.2; stroke-linejoin: round; paint-order: stroke }

.stone { color: var(--brass); cursor: pointer; outline: none }
.stone circle { fill: #27222e; stroke: #54472f; stroke-width: 0.12 }
.stone:is(:hover, :focus-visible) circle { stroke: white; stroke-width: 0.3 }
.stone.open { color: var(--dusk) }
.stone.open circle { fill: var(--brass) }

@media (orientation: portrait) {
  .plan { flex-basis: 14rem }
}

/* A low window has no room under the dials, so the plan moves to a corner of the chapel. */
@media (min-width: 60rem) and (max-height: 46rem) {
  .plan {
    position: fixed;
    bottom: 0.75rem;
    left: 0.75rem;
    z-index: 3;
    width: 16rem;
    border-radius: 0.5rem;
    background: #14121ae0;
  }
}
