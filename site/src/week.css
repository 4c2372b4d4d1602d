.days { display: grid; gap: 0.625rem; padding: 0; list-style: none }
.day { display: grid; grid-template-columns: 4rem 1fr; align-items: center; gap: 0.5rem 1rem; margin: 0 }
.day h2 small { display: block; font-weight: 400 }
.entries { display: grid; grid-auto-columns: minmax(0, 1fr); grid-auto-flow: column; gap: 0.625rem }

@media (width < 52rem) {
  .days { gap: 1.25rem }
  .day { grid-template-columns: minmax(0, 1fr) }
  .day h2 small { display: inline }
  .entries { grid-auto-flow: row }
}
