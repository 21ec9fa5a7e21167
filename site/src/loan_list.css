.loan-count b { font-size: 1.25rem }
.loans li { flex-wrap: wrap; break-inside: avoid }
.loans li > div { flex: 1 1 18rem; overflow-wrap: anywhere }
.book { white-space: normal }
.book strong { margin-inline-end: 0.25rem }
