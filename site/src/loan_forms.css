.scanner form { display: flex; flex-flow: row wrap; gap: 0.75rem; max-width: none }
.scanner form > :global(div) { flex: 1 1 14rem; max-width: 24rem }
.scanner button { align-self: end }

@media print {
  .scanner { display: none }
}
