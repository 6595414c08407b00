@import "stet/look";

@palette { color: #35623f; gray: warm }

:root {
  --font-size: 15px;
  --font-heading: "Iowan Old Style", Charter, "Bitstream Charter", Georgia, serif;
  --water: light-dark(#14669e, #6db8ee);
  --dry: light-dark(#b3372b, #f2897d);
  --longest: light-dark(#9a5700, #f0b152);
}

/* A name may have no spaces, and be wider than a phone. */
body { overflow-wrap: anywhere }
[role=option] { white-space: normal; overflow-wrap: anywhere }
.shell > header { height: auto; min-height: 3.25rem }
.shell > header > nav { flex-shrink: 0; min-width: fit-content }

/* These have no names in them, so they keep their words whole. */
button, .button, nav, thead, .badge, .flows { overflow-wrap: normal }

.brand { flex-shrink: 1; line-height: 1.1 }
.short-form { max-width: 36rem }
.fields { display: grid; grid-template-columns: repeat(auto-fit, minmax(8.5rem, 1fr)); gap: 1rem }
label [role=combobox] { width: 100% }
.pasted { min-height: 9rem; max-height: 45vh }
.hint { display: block; margin-top: 0.35rem; color: var(--muted-foreground) }

.note { display: grid; gap: 0.2rem; justify-items: start; padding-top: 0.25rem }
.note > * { margin: 0 }
.headline, .byline { display: flex; flex-wrap: wrap; gap: 0.1rem 0.6rem; align-items: baseline }
.headline a { color: inherit; text-decoration-color: var(--border) }

/* A status has the same color wherever it's drawn. */
.is-flowing { --tone: var(--water) }
.is-dry, .is-shut, .is-closure { --tone: var(--dry) }
.is-unknown, .is-cleared { --tone: var(--muted-foreground) }
.is-note { --tone: var(--primary-text) }

.marker {
  display: grid;
  flex: none;
  place-items: center;
  width: 2.1rem;
  height: 2.1rem;
  border: 1.5px solid var(--tone);
  border-radius: 50%;
  background: var(--card);
  color: var(--tone);
}

.marker.is-flowing { background: var(--tone); color: var(--card) }
.marker.is-shut { border-width: 2.5px; border-radius: 0.2rem }
.marker.is-unknown { border-style: dashed }
.marker:is(.is-note, .is-closure, .is-cleared) { border-radius: 0.45rem }

.sign-in { width: 100%; max-width: 24rem }
.signed-out { visibility: hidden }
.sign-in-again { width: 26rem; border: 0; background: none; box-shadow: none }
.sign-in-again[open] { display: grid; gap: 1rem }
.sign-in-again > .row { order: -1 }
.sign-in-again::backdrop { background: var(--background) }
fieldset[name=code] { display: contents }

/* On a phone the tabs are along the bottom, and a notice mustn't cover them. */
@media (max-width: 48rem) {
  #notices { bottom: calc(4.5rem + env(safe-area-inset-bottom)) }
}

/* Hikers print their notes for the days when they'll have no signal. */
@media print { main :is(button, .button) { display: none } }
