.evidence li { flex-wrap: wrap }
.evidence li > div { flex: 1 1 18rem; overflow-wrap: anywhere }
.past .what, .past .expiry { color: var(--muted-foreground) }
.expiry { white-space: nowrap }

/* A printed card goes home with its holder, who only gets the staff's names. */
@media print {
  .signer { display: none }
}
