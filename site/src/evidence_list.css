.evidence li { flex-wrap: wrap }
.evidence li > div { flex: 1 1 18rem; overflow-wrap: anywhere }
.past .what, .past .expiry, .unnamed { color: var(--muted-foreground) }
.expiry { white-space: nowrap }
.desk-only .unnamed { display: none }

/* A printed card goes home with its holder, so it has only what their own screen would. */
@media print {
  .signer, .desk-only .what, .desk-only .expiry { display: none }
  .desk-only .unnamed { display: block }
}
