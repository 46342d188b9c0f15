/* The height is reserved, so that the dials don't move when the words change. */
.inscription {
  display: grid;
  flex: none;
  align-content: start;
  gap: 0.5rem;
  min-height: 16.6rem;
  text-align: center;
}
p { margin: 0; text-wrap: balance }

.tally { display: flex; justify-content: center; gap: 0.55rem; margin-bottom: 0.2rem }
.tally svg, .seal { border-radius: 50%; background: #171c3c }
.tally svg { width: 2.2rem; filter: grayscale(1); opacity: 0.3; transition: all 1s }
.tally .found, .tally .sought { filter: none; opacity: 1 }
.tally .sought { box-shadow: 0 0 0 2px var(--brass), 0 0 0.9rem #e0b25c80 }

.verse {
  margin: 0;
  padding: 0.8rem 0.5rem;
  border: 1px solid #4c4450;
  border-radius: 0.3rem;
  background: linear-gradient(160deg, #34303c, #25222c);
  box-shadow: inset 0 0 0 3px #1c1922, inset 0 0 0 4px #4c4450;
  color: var(--vellum);
  font-size: 1.08rem;
  font-style: italic;
  line-height: 1.45;
  text-shadow: 0 -1px 0 black;
}

.gloss { color: var(--brass); font-size: 0.9rem; line-height: 1.35 }
.gloss:empty { display: none }

.caption {
  position: absolute;
  z-index: 2;
  inset: 0.75rem 0.75rem auto;
  width: fit-content;
  margin: auto;
  padding: 0.3rem 1rem;
  border-radius: 1.2rem;
  background: #14121ad0;
  color: var(--vellum);
  font-size: clamp(0.85rem, 2vw, 1.05rem);
  text-align: center;
  pointer-events: none;
}

.discovery { display: grid; justify-items: center; gap: 0.9rem; text-align: center }
.discovery .verse { justify-self: stretch }
.seal { width: 4rem; box-shadow: 0 0 0 2px var(--brass) }
h2 { margin: 0; color: var(--faded); font-size: 1rem; font-variant: small-caps; font-weight: 400; letter-spacing: 0.06em; outline: none }
.message { margin-bottom: 0.6rem; color: var(--vellum); font-size: 1.35rem; line-height: 1.4 }

@media (max-width: 32rem) {
  .inscription { gap: 0.3rem; min-height: 12.4rem }
  .tally { margin: 0 }
  .tally svg { width: 1.5rem }
  .verse { padding: 0.5rem 0.4rem; font-size: 0.98rem; line-height: 1.3 }
}
