.letter { width: min(42rem, 100vw - 1.5rem); max-width: none }
h2 { color: var(--brass); font-size: 1.5rem; font-weight: 400; text-align: center; outline: none }

ol { display: grid; gap: 0.75rem; padding: 0; list-style: none }
li { display: grid; grid-template-columns: 2.5rem 1fr; column-gap: 1rem; margin: 0 }
li svg { grid-row: span 2; width: 100%; border-radius: 50%; background: #171c3c }
li p { margin: 0; font-size: 1.12rem; line-height: 1.3 }
li small { color: var(--faded); font-size: 0.8rem }

.ending { color: var(--brass); font-style: italic; text-align: center }
footer { display: flex; justify-content: space-between }
