figure {
  margin-inline: 0;
  border: 1px solid var(--border);
  border-radius: calc(var(--radius) * 1.5);
  background: var(--card);
  print-color-adjust: exact;
}

.scroller { overflow-x: auto; contain: inline-size; overflow-wrap: normal }
.chart { padding: 2.5rem 1.4rem 0.6rem; font-size: 0.82rem; color: var(--muted-foreground) }
.arches, .ground, .days, .mileposts { position: relative }
.arches > *, .ground > *, .days > *, .mileposts > * { position: absolute }
.arches { height: clamp(4rem, 10vw, 6.5rem) }

.arch {
  --tone: var(--muted-foreground);
  container-type: inline-size;
  bottom: 0;
  border: 1.5px solid var(--tone);
  border-bottom: 0;
  border-radius: 50% 50% 0 0 / 100% 100% 0 0;
  background: color-mix(in srgb, var(--tone) 8%, transparent);
  color: var(--tone);
}

.arch.longest {
  --tone: var(--longest);
  border-width: 2.5px;
  background: linear-gradient(#f0a02055, #f0a02012);
}

.arch.runs-on { border-right: 0; border-radius: 70% 0 0 0 / 100% 0 0 0 }
.arch b { position: absolute; bottom: 100%; left: 50%; translate: -50% -0.2rem; white-space: nowrap }
.arch.longest b { font-size: 1.05rem }
.arch.runs-on b { left: 100%; translate: -100% -0.2rem }
.ground { height: 3px; margin-bottom: 1.1rem; background: var(--foreground) }
.ground .pin { top: 50%; translate: -50% -50% }
.ground .closed { top: 50%; min-width: 4px; translate: 0 -50% }
.closed { height: 10px; background: repeating-linear-gradient(120deg, var(--dry) 0 4px, var(--card) 4px 7px) }

.pin { width: 0.95rem; height: 0.95rem; border: 2px solid var(--tone); border-radius: 50% }
.pin.is-flowing { z-index: 1; background: var(--tone) }
.pin.is-shut { border-radius: 0.15rem; background: var(--card) }
.pin.is-dry { background: linear-gradient(45deg, var(--card) 42%, var(--tone) 0 58%, var(--card) 0) }
.pin.is-unknown { border-style: dotted; background: var(--card) }

/* These float, so that the second goes below the first when they don't both fit. */
.names { display: flow-root; margin-top: -0.45rem; padding-bottom: 0.35rem }

.names > span {
  max-width: min(50%, 16rem);
  padding-inline: 0.3rem;
  border: 0 solid var(--longest);
  color: var(--longest);
  font-weight: 600;
  overflow-wrap: anywhere;
}

.names .rightward { float: left; clear: left; border-left-width: 2px }
.names .leftward { float: right; clear: right; border-right-width: 2px; text-align: right }
.names .beyond { border: 0 }

.days:not(:empty) { height: 1.75rem }
.days > span {
  container-type: inline-size;
  overflow: hidden;
  border-right: 2px solid var(--card);
  background: var(--muted);
  text-align: center;
  line-height: 1.5rem;
}

.mileposts { height: 1.3rem }
.mileposts > span { translate: -50% }
.ends { display: flex; justify-content: space-between }
.ends.southbound { flex-direction: row-reverse }

figcaption {
  display: flex;
  flex-wrap: wrap;
  gap: 0.3rem 1.1rem;
  margin: 0;
  padding: 0.6rem 1.4rem;
  border-top: 1px solid var(--border);
  font-size: 0.82rem;
}

figcaption span { display: flex; gap: 0.35rem; align-items: center }
figcaption :is(.closed, .arch) { width: 1.4rem; height: 0.7rem }

/* A label drops its word, and then its number, when there's no room. The longest keeps both. */
@container (width < 3.4rem) { .days .word, .arch:not(.longest) .word { display: none } }
@container (width < 1.5rem) { .arch:not(.longest) b { display: none } }
@media (max-width: 40rem) { .pin { width: 0.75rem; height: 0.75rem } }
