.longest { color: var(--longest) }
.water { color: var(--water) }
.figure { white-space: nowrap }
.fill-up { display: flex; gap: 0.4rem; margin-top: 0.2rem; font-size: 0.92em }
.fill-up > :global(svg) { flex: none; margin-top: 0.15em }

.fill-up.longest {
  padding: 0.5rem 0.7rem;
  border-radius: var(--radius);
  background: color-mix(in srgb, #f0a020 14%, transparent);
}
