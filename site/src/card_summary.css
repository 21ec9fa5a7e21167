.summary { display: grid; gap: 1.25rem }

@media (min-width: 44rem) {
  .summary { grid-template-columns: 1fr 1fr }
  .lasting { grid-area: 2 / 1 / 3 / 3 }
}

.summary .card { margin: 0; align-content: start; --gap: 0.6rem }
h2 { display: flex; align-items: center; gap: 0.5rem }
hr { width: 100%; margin-block: 0.5rem }
small { color: var(--muted-foreground) }
.more { margin-top: 0.5rem }

.soon { border-color: var(--warning); background: color-mix(in oklab, #f5b301 12%, var(--card)) }
.swatch { width: 1.4rem; height: 0.95rem; border-radius: 0.2rem; background: var(--level) }

.face {
  position: relative;
  isolation: isolate;
  display: grid;
  align-content: space-between;
  gap: 1.25rem;
  min-height: 15rem;
  padding: 1.5rem;
  overflow: hidden;
  border-radius: 1.1rem;
  background: radial-gradient(circle at 85% 24%, #ffffff26 2.6rem, transparent 2.65rem), var(--level);
  box-shadow: 0 0.6rem 1.4rem -0.7rem var(--level);
  color: white;
  print-color-adjust: exact;
}

.face > svg {
  position: absolute;
  inset: auto 0 0;
  z-index: -1;
  width: 100%;
  height: 46%;
  fill: #00000030;
}

.face p { margin: 0; overflow-wrap: anywhere }
.caption { display: flex; align-items: center; gap: 0.5rem; font-weight: 600 }
.level { font: 700 2.75rem/1.1 var(--font-heading) }
.limit { font-size: 1.15rem }
.holder { display: flex; justify-content: space-between; align-items: end; gap: 1rem; font-weight: 600 }
.holder .number { white-space: nowrap }
