@import "stet/look";

@palette { color: #0369a1 }

:root {
  --radius: 10px;
  --rope: light-dark(#ffffff, #5b8fae);
  --water: light-dark(#d9f1fb, #0c3046);
  --water-deep: light-dark(#b9e3f6, #0a2638);
}

/* What people type may have no space in it, and still has to stay within the screen. */
h1, h2, p, td.typed, .field-error { overflow-wrap: anywhere }
td.typed { min-width: 8rem; white-space: normal }
.own-name { max-width: 20vw; overflow: hidden; text-overflow: ellipsis }

/* Outside the club */
.entrance { display: grid; grid-template-columns: 1fr 1fr; min-height: 100dvh }
.entrance > aside {
  display: grid;
  align-content: center;
  gap: 1rem;
  padding: 2rem clamp(1.5rem, 6vw, 5rem);
  font-size: 1.15rem;
  color: white;
  background:
    repeating-linear-gradient(90deg, transparent 0 6rem, #ffffff14 6rem 6.4rem),
    linear-gradient(160deg, #0277b0, #082f49);
}
.entrance > aside strong { font-size: clamp(2rem, 4.5vw, 3.5rem); line-height: 1.05 }
.entrance > main { width: min(100%, 27rem); margin: auto; padding: 1.5rem }

@media (width < 48rem) {
  .entrance { grid-template: auto 1fr / 1fr }
  .entrance > main { margin-top: 0 }
}

.sign-in { width: 100%; max-width: 24rem; margin-inline: auto }
.signed-out { visibility: hidden }
.sign-in-again { width: 26rem; border: 0; background: none; box-shadow: none }
.sign-in-again[open] { display: grid; gap: 1rem }
.sign-in-again > .row { order: -1 }
.sign-in-again::backdrop { background: var(--background) }
fieldset[name=code] { display: contents }

/* A panel comes first on a phone, and sits beside the rest on a wide screen. */
.with-panel { display: grid; grid-template-columns: minmax(0, 1fr); gap: 2rem; align-items: start }

@media (width >= 60rem) {
  .with-panel:has(> .panel) { grid-template-columns: minmax(0, 1fr) 21rem }
  .with-panel > .panel { order: 1 }
}

/* Each workout has one color, wherever it's shown. */
.workout-endurance { --workout: light-dark(#0f766e, #5eead4) }
.workout-threshold { --workout: light-dark(#b03e0b, #fdba74) }
.workout-speed { --workout: light-dark(#be185d, #f9a8d4) }
.workout-technique { --workout: light-dark(#6d28d9, #c4b5fd) }
.badge.workout { color: var(--workout); background: color-mix(in srgb, var(--workout) 10%, var(--card)) }

.main-sets { --column-width: 12rem; --gap: 1rem; align-items: stretch }
.main-sets p { margin-top: 0.5rem; white-space: pre-line }

.turn { flex: none; width: 2rem; border-radius: 50%; line-height: 2rem; text-align: center; background: var(--muted) }
.turn.mine { color: #3b2f00; background: #fde047 }

.session-form { max-width: 46rem }
.session-form .columns { --column-width: 9rem; --gap: 1rem }
.offer-fields { display: grid; grid-template-columns: minmax(0, 1fr) auto; gap: 0.5rem; align-items: center }

.pool-preview { width: 52rem }
.waiting small { white-space: normal }
.wanted { display: grid; flex: none; gap: 0.25rem; justify-items: end; white-space: nowrap }
.outdated { justify-self: start }
.placing { max-width: 40%; text-align: end }
