.offer { --gap: 0.5rem }
.offer button { border: 1px solid var(--input); background: var(--card) }
