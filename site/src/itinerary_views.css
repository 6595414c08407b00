.day { --distance-width: 5.5rem; --column-gap: 0.9rem }
h3 { margin-block: 0.5rem; font: 700 1.25rem var(--font-heading) }
h3 small { margin-inline-start: 0.4rem; font: 0.9rem var(--font-sans); color: var(--muted-foreground) }
ol { margin: 0; padding: 0; list-style: none }

li {
  position: relative;
  isolation: isolate;
  display: grid;
  grid-template-columns: var(--distance-width) 2.1rem minmax(0, 1fr);
  gap: var(--column-gap);
  align-items: start;
  margin: 0;
  padding-block: 0.6rem;
  break-inside: avoid;
}

/* This is the path, which runs behind the markers. */
li::before {
  content: "";
  position: absolute;
  z-index: -1;
  inset-block: 0;
  inset-inline-start: calc(var(--distance-width) + var(--column-gap) + 1.05rem - 1px);
  border-inline-start: 2px dotted var(--input);
}

.camp { align-items: center }
.camp::before { bottom: 50% }
.tent { display: grid; grid-column: 2; place-items: center; height: 2.1rem; background: var(--background) }
.nothing { grid-column: 3 }
.distance { padding-top: 0.35rem; font-size: 0.9em; font-weight: 600; text-align: end }
.spring { display: grid; gap: 0.15rem; justify-items: start; overflow-wrap: anywhere }

@media (max-width: 40rem) {
  .day { --distance-width: 3.1rem; --column-gap: 0.55rem }
  .distance { padding-top: 0.1rem; font-size: 0.8em; line-height: 1.25 }
}
