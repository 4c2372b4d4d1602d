.place {
  display: grid;
  grid-template-columns: minmax(0, 1fr);
  align-content: space-between;
  gap: 0.375rem;
  padding: 0.625rem 0.75rem;
  border: 1px solid var(--border);
  border-radius: var(--radius);
  background: var(--card);
  overflow-wrap: anywhere;
}

.place select { width: 100%; text-overflow: ellipsis }
.fixed-place { border-style: dashed; border-color: var(--input); background: none }
.holder { overflow: hidden; line-height: 2.25rem; text-overflow: ellipsis; white-space: nowrap }
