.welcome {
  display: grid;
  grid-template-columns: repeat(auto-fit, minmax(min(20rem, 100%), 1fr));
  gap: 3rem;
  align-items: center;
  min-height: 70dvh;
}

.greeting { color: var(--primary-text); font-weight: 600; letter-spacing: 0.04em }
h1 { font-size: clamp(2rem, 5vw, 3.25rem); line-height: 1.1 }
.lead { font-size: 1.15rem }
