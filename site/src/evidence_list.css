.evidence li { flex-wrap: wrap }
.evidence li > div { flex: 1 1 18rem; overflow-wrap: anywhere }
.past .what, .past .expiry { color: var(--muted-foreground) }
.expiry { white-space: nowrap }
