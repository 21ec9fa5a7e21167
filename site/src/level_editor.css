.editor { max-width: 40rem }
.editor .card { --gap: 0.6rem }
.editor select { max-width: 16rem }

/* This keeps the buttons still while the notice comes and goes. */
[role=status] { min-height: 3rem }
