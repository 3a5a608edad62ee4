@import "stet/look";

/* Brunswick green, brass and cream, as on an engine and its carriages. */
@palette { color: #1d5138; gray: warm }

:root {
  --font-heading: "Iowan Old Style", "Palatino Linotype", Palatino, Georgia, "Liberation Serif", serif;
  --font-size: .95rem;
  --radius: 6px;
  --brass: #d4ab55;
  --cream: #f6edd6;
  --worked: light-dark(#26754b, #58b883);
  --booked: light-dark(#2c62ad, #7eadf0);
  --canceled: light-dark(#69645b, #aaa59b);
  --fault: light-dark(#b3261e, #f2857e);
  --unused: light-dark(#c98410, #e0a93e);
}

h1 { font-size: 2.1rem }
h2 { font-size: 1.45rem }
h3 { font-size: 1.15rem }
h2, h3 { font-family: var(--font-heading) }
.brand { font-family: var(--font-heading); font-size: 1.2rem }
.shell > header { border-bottom: 3px double var(--brass) }
.flow > section { border-top: 1px solid var(--brass) }
.card > * { margin-block: 0 }
.short-form { max-width: 28rem }
.field-row { display: grid; grid-template-columns: repeat(auto-fit, minmax(8rem, 1fr)); gap: 1rem; align-items: start }

.sign-in { width: 100%; max-width: 24rem; margin-inline: auto }
.signed-out { visibility: hidden }
.sign-in-again { width: 26rem; border: 0; background: none; box-shadow: none }
.sign-in-again[open] { display: grid; gap: 1rem }
.sign-in-again > .row { order: -1 }
.sign-in-again::backdrop { background: var(--background) }
fieldset[name=code] { display: contents }

.cards { display: grid; grid-template-columns: repeat(auto-fill, minmax(min(21rem, 100%), 1fr)); gap: 1.25rem }
.season-picker { width: auto }
.masthead { display: flex; flex-wrap: wrap; align-items: center; gap: .75rem 1.5rem }
.my-engine { --gap: 1.5rem }
.my-engine h2 { font-size: 1.7rem }
.stats .total dd:first-of-type { color: var(--primary-text) }
.waste strong { font-size: 1.5rem }
.owner { display: block; color: var(--muted-foreground) }
.first-steps { text-align: start; line-height: 2 }
