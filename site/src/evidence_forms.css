/* This keeps the buttons still while a preview comes and goes. */
[role=status] { min-height: 4.5rem }
