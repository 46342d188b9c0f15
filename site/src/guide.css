.guide { width: min(34rem, 100vw - 1.5rem); max-width: none }
h2 { color: var(--brass); font-size: 1.5rem; font-weight: 400; outline: none }
p { color: var(--vellum) }
