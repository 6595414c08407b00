.day, .later {
  --distance-width: 5.5rem;
  --column-gap: 0.9rem;
  display: grid;
  grid-template-columns: 11rem minmax(0, 1fr);
  align-items: start;
  padding-block: 0.5rem;
}

.day + :is(.day, .later) { border-top: 1px solid var(--border) }
h3 { position: sticky; top: 4.5rem; margin-block: 0.7rem; font: 700 1.5rem var(--font-heading) }
h3 small { display: block; font: 0.9rem / 1.6 var(--font-sans); color: var(--muted-foreground) }
ol { margin: 0; padding: 0; list-style: none }

li {
  position: relative;
  isolation: isolate;
  display: grid;
  grid-template-columns: var(--distance-width) 2.1rem minmax(0, 1fr);
  gap: var(--column-gap);
  align-items: start;
  margin: 0;
  padding-block: 0.7rem;
  break-inside: avoid;
}

/* This is the path, which runs behind the markers. */
li::before {
  content: "";
  position: absolute;
  z-index: -1;
  inset-block: 0;
  inset-inline-start: calc(var(--distance-width) + var(--column-gap) + 1.05rem - 1px);
  border-inline-start: 2px solid var(--border);
}

.camp { align-items: center }
.camp::before { bottom: 50% }
.tent { grid-column: 2; padding-block: 0.3rem; background: var(--background); text-align: center }
.folded { display: block; padding-block: 0 }
.folded details { margin: 0; padding: 0; border: 0 }

.folded summary {
  width: fit-content;
  margin-inline-start: calc(var(--distance-width) + 2.1rem + 2 * var(--column-gap));
  padding-block: 0.6rem;
  color: var(--muted-foreground);
}

.still-closed { align-items: center }
.still-closed > .marker { grid-column: 2 }
.nothing { grid-column: 3 }
.distance { font-size: 0.9em; font-weight: 600; line-height: 2.1rem; text-align: end; white-space: nowrap }

@media (max-width: 48rem) {
  .day, .later { --distance-width: 3.9rem; --column-gap: 0.5rem; display: block }
  h3 { position: static }
  h3 small { display: inline }
  .distance { font-size: 0.8em }
}
