@import "stet/look";

/* The build works out the page's colors from this one, a Cape clay red. */
@palette { color: #b4441f; gray: warm }

/* Many members read on a small phone, and in their second or third language. */
:root {
  --font-size: 1rem;
  --radius: 0.75rem;
  --font-heading: "Iowan Old Style", Charter, "Noto Serif", Georgia, serif;
}

.list small { display: block; white-space: normal }
.short-form { max-width: 28rem }

/* A label, a combobox and its hint. A combobox can't go inside its label, as other fields do. */
.field-group { display: grid; gap: 0.25rem }
.field-group input { width: 100% }
.field-group small { margin: 0 }

.sign-in { width: 100%; max-width: 24rem; margin-inline: auto }
.signed-out { visibility: hidden }
.sign-in-again { width: 26rem; border: 0; background: none; box-shadow: none }
.sign-in-again[open] { display: grid; gap: 1rem }
.sign-in-again > .row { order: -1 }
.sign-in-again::backdrop { background: var(--background) }
fieldset[name=code] { display: contents }

/* Toasts and notices move up to clear an answer that's pinned to the foot of the window. */
@supports (bottom: anchor(top)) {
  :root { --clear-of-answer: calc(anchor(--pinned-answer top, 0.5rem) + 0.5rem) }
  .toasts { --toasts-inset: auto 1rem var(--clear-of-answer) auto }
  #notices { bottom: var(--clear-of-answer) }
}

/* A page that's scrolled to its end would jump when a book or a refusal goes from it. With this
   much room, it's never at its end while a book is in sight. */
@media screen {
  .needs-room ~ section:last-of-type { min-height: calc(100dvh - var(--look-bars)); align-content: start }
}

/* Each level has a color, by its rank. White text can be read on all of them. */
.rank-0 { --level: #56616e }
.rank-1 { --level: #b4441f }
.rank-2 { --level: #17665a }
.rank-3 { --level: #403f91 }
.rank-4 { --level: #8a2a5c }

/* A printed card goes home with its holder, so it leaves out the desk's controls. */
@media print {
  .shell > header, button, .more, .toasts { display: none }
}
