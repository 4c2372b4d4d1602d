.origin { font-size: 0.8125rem; color: var(--muted-foreground) }
.origin a { display: inline-block }
