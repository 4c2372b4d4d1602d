.question { display: flex; flex-wrap: wrap; align-items: center; gap: 0.75rem; padding-block: 0.875rem; border-bottom: 1px solid var(--border) }
.question:first-child { padding-top: 0 }
.words { display: grid; flex: 100 1 12rem }
.words strong { font-size: 1.0625rem }
.choices { display: grid; flex: 1 0 14rem; grid-template-columns: 1fr 1fr; gap: 0.5rem }
.choices :global(.field-error) { grid-column: 1 / -1; order: 1 }

.choice {
  position: relative;
  display: flex;
  align-items: center;
  justify-content: center;
  gap: 0.5rem;
  min-height: 3rem;
  border: 1px solid var(--input);
  border-radius: var(--radius);
  font-size: 1rem;
  font-weight: 600;
  cursor: pointer;
}

/* The radio button covers its label, so it takes the press and keeps the keyboard's behavior. */
.choice input { position: absolute; inset: 0; width: 100%; height: 100%; margin: 0; opacity: 0; cursor: pointer }
.choice:hover { background: var(--tone-soft) }
.choice:has(:checked) { border-color: var(--tone); color: var(--on-tone); background: var(--tone) }
.choice:has(:focus-visible) { outline: 2px solid var(--ring); outline-offset: 2px }
