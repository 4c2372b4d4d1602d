dl { display: grid; grid-template-columns: 1fr 1fr; width: 100%; margin: 0; padding-top: 0.75rem; border-top: 1px solid var(--border) }
dl > div { display: grid }
dt { font-size: 0.8125rem; color: var(--muted-foreground) }
dd { margin: 0; font-weight: 600 }
.columns { --gap: 1rem }
