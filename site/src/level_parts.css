.choices { display: grid; gap: 0.6rem; margin: 0; padding: 0; list-style: none }
.choices li { line-height: 2 }
.choices li + li { padding-top: 0.6rem; border-top: 1px dashed var(--border) }
.joiner { color: var(--muted-foreground) }

.item {
  padding: 0.2rem 0.6rem;
  border-radius: 0.5rem;
  background: var(--muted);
  white-space: nowrap;
}
