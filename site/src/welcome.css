.welcome {
  position: relative;
  display: flex;
  flex-wrap: wrap;
  gap: 2rem 5rem;
  align-items: center;
  place-content: center;
  min-height: 100dvh;
  padding: 2rem 1.25rem 22vh;
}

.pitch { flex: 0 1 26rem }
.pitch > :global(svg) { width: 3rem; height: 3rem; color: var(--primary-text) }
.pitch h1 { font-size: clamp(2rem, 6vw, 3.25rem); line-height: 1.05 }
.pitch p { font-size: 1.1rem; color: var(--muted-foreground) }
.ridges { position: absolute; inset: auto 0 0; width: 100%; height: 20vh }
.ridges path { fill: var(--primary); opacity: 0.3 }
