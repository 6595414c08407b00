.spring-status { background: color-mix(in srgb, var(--tone) 12%, var(--card)); color: var(--tone) }
