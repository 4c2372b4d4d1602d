.rate { display: inline-flex; align-items: center; gap: 0.625rem }
.rate b { min-width: 2.5rem }
.rate small { min-width: 3.5rem; text-align: start }
.track { width: 5rem; height: 0.5rem; overflow: hidden; border-radius: 1rem; background: var(--border) }
.bar { display: block; height: 100%; border-radius: inherit; background: var(--tone) }
