.answers .alert { display: flex; align-items: center; gap: 0.75rem; margin: 0.5rem 0 0 }
.answers p { flex: 1; max-width: none; margin: 0; overflow-wrap: anywhere }
