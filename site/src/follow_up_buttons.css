/* In gray, "Cleared" could be read as a badge that says how things stand. */
.verdict-button { border: 1px solid var(--primary-text); background: none; color: var(--primary-text) }
