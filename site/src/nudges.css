.advice { margin: 0; color: var(--faded); font-size: 0.9rem; line-height: 1.35; text-wrap: balance }
button { justify-self: center; min-height: 0; font-size: 0.9rem }

@media (max-width: 32rem) {
  .advice { font-size: 0.82rem }
}
