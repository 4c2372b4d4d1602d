.reply { display: grid; gap: 0.25rem; padding: 0.625rem 0.875rem; border-radius: var(--radius); background: var(--muted); overflow-wrap: anywhere }
.reply-field { flex: 1 1 14rem }
.reply-field input { width: 100% }
