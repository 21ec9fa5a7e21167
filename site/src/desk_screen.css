.stats { margin-bottom: 1.75rem }
.row { --gap: 0.75rem }
