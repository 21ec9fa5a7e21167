.choices { display: grid; gap: 0.6rem; margin: 0; padding: 0; list-style: none }
.choices li { display: flex; flex-wrap: wrap; align-items: baseline; gap: 0.35rem }
.choices li + li { padding-top: 0.6rem; border-top: 1px dashed var(--border) }

/* Choices of one item each read well as a sentence. */
.choices.short { display: flex; flex-wrap: wrap; gap: 0.5rem 0.35rem }
.choices.short li { padding: 0; border: 0 }

.joiner { color: var(--muted-foreground) }

.item {
  padding: 0.2rem 0.6rem;
  border-radius: 0.5rem;
  background: color-mix(in oklab, var(--foreground) 7%, transparent);
  overflow-wrap: anywhere;
}

.stepper { display: flex; align-items: center; gap: 0.4rem }
.stepper b { min-width: 1.4rem; text-align: center }
.stepper span { margin-inline-start: 0.4rem }

.level-badge { background: var(--level); color: white }
