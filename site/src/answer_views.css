.answers .alert { display: flex; flex-wrap: wrap; align-items: center; gap: 0.5rem 0.75rem; margin: 0.5rem 0 0 }
.answers p { flex: 1 1 14rem; max-width: none; margin: 0; overflow-wrap: anywhere }

/* The end of the list may be out of sight, so the latest answer to its buttons is at the foot of the
   window, above a phone's bar. On a wide screen, it stops short of those buttons. */
.pinned {
  position: fixed;
  bottom: calc(var(--look-bottom-bar, 0px) + 0.5rem);
  z-index: 1;
  anchor-name: --pinned-answer;
  width: min(100% - 2rem, 40rem);
  border: 1px solid color-mix(in oklab, currentColor 30%, transparent);
  box-shadow: 0 0.25rem 1rem #00000040;
}

/* A printed card goes home with its holder, and an answer may name someone else. */
@media print {
  .answers { display: none }
}
