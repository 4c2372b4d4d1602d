.report { align-content: start }
.correction { width: 42rem; max-width: calc(100vw - 2rem) }
