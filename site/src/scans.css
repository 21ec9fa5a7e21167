.answers .alert { display: flex; flex-wrap: wrap; align-items: center; gap: 0.5rem 0.75rem; margin: 0.5rem 0 0 }
.answers p { flex: 1 1 14rem; max-width: none; margin: 0; overflow-wrap: anywhere }

/* The end of a long list may be out of sight. On a wide screen, this stops short of its buttons. */
.pinned {
  position: fixed;
  bottom: 0.5rem;
  z-index: 1;
  width: min(100% - 2rem, 40rem);
  box-shadow: 0 0.25rem 1rem #00000040;
}

/* A printed card goes home with its holder, and an answer may name someone else. */
@media print {
  .answers { display: none }
}
