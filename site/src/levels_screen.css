.levels {
  display: grid;
  grid-template-columns: repeat(auto-fit, minmax(min(19rem, 100%), 1fr));
  gap: 1.25rem;
  padding: 0;
  list-style: none;
}

.level-tile { margin: 0; padding: 0; overflow: hidden }
.level-tile > div { padding: 1.25rem; --gap: 0.5rem }

.level-tile > header {
  display: flex;
  align-items: start;
  justify-content: space-between;
  gap: 1rem;
  padding: 1.25rem;
  background: var(--level);
  color: white;
}

.level-tile h2 { font-family: var(--font-heading); font-size: 1.75rem; overflow-wrap: anywhere }
.level-tile hgroup p { color: inherit }
