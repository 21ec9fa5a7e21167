.source { display: grid; gap: 0.25rem }
.source small { margin: 0 }

/* This keeps the buttons still while a preview comes and goes. */
[role=status] { min-height: 4.5rem }
