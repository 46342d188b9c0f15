.dials { position: relative; display: grid; grid-template-columns: 1fr 1fr; gap: 0.5rem }

.dial {
  display: grid;
  grid-template-columns: 1fr auto 1fr;
  align-items: center;
  gap: 0.15rem 0.3rem;
}
.dial > svg {
  grid-column: 1 / -1;
  justify-self: center;
  width: 100%;
  max-width: 12rem;
  border-radius: 50%;
  cursor: grab;
  touch-action: none;
  user-select: none;
}
.dial > svg:active { cursor: grabbing }
.dial button:first-of-type { justify-self: end }
.dial span { color: var(--faded); font-variant: small-caps; letter-spacing: 0.08em }

.pass { position: absolute; bottom: 0.9rem; left: 50%; translate: -50%; border-radius: 50% }

.face { fill: #1e1b26; stroke: #7a6238; stroke-width: 1.5 }
.track, .ivy, .daylight { fill: none; stroke-width: 11 }
.track { stroke: #2b3150 }
.ivy { stroke: #47793f }
.daylight { stroke: #b98a34 }
.allowed { fill: #ff7eb638; stroke: #ff8fc0; stroke-width: 2; stroke-linejoin: round }
.stud { fill: var(--vellum) }
.knob { fill: #ffe2a0; stroke: #14121a; stroke-width: 3 }

text { text-anchor: middle; dominant-baseline: central }
.letter { fill: var(--faded); font-size: 12px }
.reading { fill: var(--vellum); font-size: 17px }
.note { fill: var(--brass); font-size: 11.5px; font-style: italic }

@media (max-width: 32rem) {
  .dial > svg { max-width: 9.5rem }
}
