.answers .alert { display: flex; flex-wrap: wrap; align-items: center; gap: 0.5rem 0.75rem; margin: 0.5rem 0 0 }
.answers p { flex: 1 1 14rem; max-width: none; margin: 0; overflow-wrap: anywhere }
