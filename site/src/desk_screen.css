.stats { margin-bottom: 1.75rem }
.row { --gap: 0.75rem }

.namesakes { padding: 0.75rem 1rem; border-radius: var(--radius); background: var(--muted) }
.namesakes p, .namesakes ul { margin: 0 }
.namesakes li { margin-top: 0.35rem }
