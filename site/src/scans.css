.answers .alert { display: flex; flex-wrap: wrap; align-items: center; gap: 0.5rem 0.75rem; margin: 0.5rem 0 0 }
.answers p { flex: 1 1 14rem; max-width: none; margin: 0; overflow-wrap: anywhere }

/* The end of a long list may be out of sight. */
.below-list { position: sticky; bottom: 0.5rem }

/* A printed card goes home with its holder, and an answer may name someone else. */
@media print {
  .answers { display: none }
}
