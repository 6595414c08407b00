.flows { display: grid; grid-template-columns: 1fr 1fr; gap: 0.5rem }

.flows label {
  margin: 0;
  min-width: max-content;
  padding: 0.75rem;
  border: 1px solid var(--input);
  border-radius: var(--radius);
  font-weight: 600;
  color: var(--tone);
  cursor: pointer;
}

.flows label:has(:checked) {
  border-color: var(--tone);
  background: color-mix(in srgb, var(--tone) 10%, transparent);
}
