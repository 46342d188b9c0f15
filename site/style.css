@import "stet/look";

@palette { color: #e0b25c; gray: warm }

:root {
  --font-sans: "Iowan Old Style", "Palatino Linotype", Palatino, Georgia, "Liberation Serif", serif;
  --font-heading: var(--font-sans);
  --font-size: 1rem;
  --dusk: #14121a;
  --vellum: #f0e4c8;
  --brass: #e0b25c;
  --faded: #a9a094;
  --rule: #39313a;
}

body { margin: 0; background: var(--dusk); color: var(--vellum) }

main { display: grid; grid-template: minmax(0, 1fr) / minmax(0, 1fr) 24.5rem; height: 100dvh }

.stage { position: relative; overflow: hidden }
.stage canvas { position: absolute; inset: 0; width: 100%; height: 100% }

.stage .chapel { cursor: grab; touch-action: none; outline-offset: -2px }
.stage .on-stone { cursor: pointer }
.stage .pointed-at {
  position: absolute;
  inset: auto 0 1rem;
  z-index: 2;
  width: fit-content;
  margin: auto;
  padding: 0.2rem 0.9rem;
  border-radius: 1rem;
  background: #14121ad0;
  color: var(--brass);
  pointer-events: none;
}
.stage .dust { pointer-events: none }
.stage::before {
  content: "";
  position: absolute;
  inset: 0;
  z-index: 1;
  background: radial-gradient(closest-corner, transparent 45%, #08061080);
  pointer-events: none;
}

aside {
  display: flex;
  flex-direction: column;
  gap: 1rem;
  padding: 1rem 1.25rem;
  overflow-y: auto;
  border-left: 1px solid var(--rule);
  background: var(--dusk);
  color: var(--vellum);
}
aside > header { display: flex; align-items: center }
h1 { flex: 1; margin: 0; color: var(--brass); font-size: 1.45rem; font-weight: 400 }

dialog { border-color: #7a6238; background: #1b1822; color: var(--vellum) }
dialog::backdrop { background: #0a080e70; backdrop-filter: none }

/* On a tall or narrow screen the chapel stays in view, and the rest scrolls beneath it. */
@media (max-width: 56rem) and (orientation: portrait), (max-width: 35rem) {
  main { grid-template: 42dvh minmax(0, 1fr) / minmax(0, 1fr) }
  aside { gap: 0.3rem; padding: 0.2rem max(1rem, 50vw - 15rem); border-left: 0 }
  h1 { font-size: 1.15rem }
}
