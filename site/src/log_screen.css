.area-key { --gap: 0.25rem 1.25rem; font-size: 0.875rem }

.entry {
  display: grid;
  align-content: start;
  gap: 0.375rem;
  padding: 0.625rem 0.75rem;
  border: 1px solid var(--border);
  border-radius: var(--radius);
  color: inherit;
  background: var(--card);
  text-decoration: none;
}

a.entry:hover { border-color: var(--primary) }
.unfiled { border-style: dashed; border-color: var(--input); background: none }
.who { display: flex; flex-wrap: wrap; align-items: center; gap: 0.125rem 0.5rem; min-width: 0 }
.who .cover { min-width: 0; max-width: 100% }
.who b, .cover span { overflow: hidden; text-overflow: ellipsis; white-space: nowrap }
.explained { display: flex; margin-inline-start: auto; color: var(--primary-text) }
.reason { line-height: 1.75rem }
.reason:not(.danger) { color: var(--muted-foreground) }
.chips { display: grid; grid-template-columns: repeat(4, 1fr); gap: 0.25rem }
.area-chip { display: flex; align-items: center; justify-content: center; gap: 0.25rem; height: 1.75rem; border-radius: 0.375rem }
