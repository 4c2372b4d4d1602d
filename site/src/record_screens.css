.total { display: flex; flex-wrap: wrap; align-items: center; gap: 0.5rem 0.75rem; margin: 0 }
.total p { font-weight: 600 }
.total b { font-size: 1.75rem; color: var(--tone) }
.total small { flex-basis: 100% }
