.tiles { display: grid; grid-template-columns: repeat(4, minmax(0, 1fr)); gap: 1rem; padding: 0; list-style: none }
.tile { display: grid; align-content: start; gap: 0.75rem; margin: 0 }
.tile > :global(*) { margin: 0 }
.head { display: flex; align-items: center; gap: 0.75rem }
.head h2 { font-size: 0.875rem; font-weight: 500; letter-spacing: 0 }
.head strong { font-size: 1.25rem; line-height: 1.2 }

@media (width < 60rem) {
  .tiles { grid-template-columns: repeat(2, minmax(0, 1fr)); gap: 0.75rem }
}

@media (width < 30rem) {
  .tile { padding: 0.75rem }
  .head { gap: 0.5rem }
  .head strong { font-size: 1.0625rem }
}
