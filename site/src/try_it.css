.stack { --gap: 0.6rem }
.outcome { align-content: start }
.outcome h3 { font-size: 1.2rem; line-height: 1.7 }
.outcome h3 :global(.badge) { font-size: inherit }
