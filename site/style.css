@import "stet/look";

/* Brunswick green, brass and cream, as on an engine and its carriages. */
@palette { color: #1d5138; gray: warm }

:root {
  --font-heading: "Iowan Old Style", "Palatino Linotype", Palatino, Georgia, "Liberation Serif", serif;
  --font-size: .95rem;
  --radius: 6px;
  --brass: #d4ab55;
  --cream: #f6edd6;
  --worked: light-dark(#26754b, #58b883);
  --booked: light-dark(#2c62ad, #7eadf0);
  --canceled: light-dark(#69645b, #aaa59b);
  --fault: light-dark(#b3261e, #f2857e);
  --unused: light-dark(#c98410, #e0a93e);
}

/* Type, and the frame */
h1 { font-size: 2.1rem }
h2 { font-size: 1.45rem }
h3 { font-size: 1.15rem }
h2, h3, .brand { font-family: var(--font-heading) }
.brand { font-size: 1.2rem }
blockquote { margin: 0; padding: 0; color: inherit; font-style: italic; white-space: pre-line; overflow-wrap: anywhere }
hgroup, .engine-name, .checklist, .entry, .to-record small, [data-kind=success] { overflow-wrap: anywhere }
a.quiet { color: inherit; text-decoration: none }
a.quiet:hover { text-decoration: underline }
.shell > header { border-bottom: 3px double var(--brass) }
.shell nav .badge { padding-inline: .45em; border-radius: 1rem; color: #2b1d00; background: var(--brass); font-weight: 700 }
.flow section { border-top: 1px solid var(--brass) }
.flow > figure { margin-top: 1.75rem }

/* Layout */
.spread { justify-content: space-between }
.cards { display: grid; grid-template-columns: repeat(auto-fill, minmax(min(21rem, 100%), 1fr)); gap: 1.25rem }
.card > * { margin-block: 0 }
.panel { padding: 1rem; border: 1px solid var(--border); border-radius: var(--radius); background: var(--background) }
.masthead { display: flex; flex-wrap: wrap; align-items: center; gap: .75rem 1.5rem }
.field-row { display: grid; grid-template-columns: repeat(auto-fit, minmax(7rem, 1fr)); gap: 1rem; align-items: start }
form > p { margin-block: 0 }
.short-form { max-width: 28rem }
.season-picker { width: auto }

/* Signing in */
.doorway { max-width: 28rem; margin-inline: auto; padding: 8vh 1rem 2rem }
.sign-in { width: 100%; max-width: 25rem; margin-inline: auto; border-top: 5px solid var(--primary) }
.sign-in :is(hgroup, a) { text-align: center }
.sign-in :is(button, a) { width: 100% }
.sign-in > svg { width: 13rem; margin-inline: auto }
.signed-out { visibility: hidden }
.sign-in-again { width: 26rem; border: 0; background: none; box-shadow: none }
.sign-in-again[open] { display: grid; gap: 1rem }
.sign-in-again > .row { order: -1 }
.sign-in-again::backdrop { background: var(--background) }
fieldset[name=code] { display: contents }

/* Engines and their pay */
.my-engine { --gap: 1.5rem }
.my-engine h2 { font-size: 1.7rem }
.stats dd { overflow-wrap: break-word }
.stats .total dd:first-of-type { color: var(--primary-text) }
.amount strong { font: 700 1.6rem var(--font-heading) }
.owner { display: block; color: var(--muted-foreground) }
.first-steps { text-align: start; line-height: 2 }
.season-columns { display: grid; gap: 2rem 2.5rem; margin-top: 2.5rem }
.season-columns > section { display: grid; align-content: start; gap: .75rem; margin: 0; padding-top: .75rem }
.season-columns > section > * { margin: 0 }
.proposal { border-color: var(--unused); background: color-mix(in srgb, var(--unused) 9%, var(--background)) }
.proposal h2 { font-size: 1.2rem }
.proposal p { margin: .25rem 0 0 }

/* A day's status, in a calendar or a badge. Each has its own shape as well as its own color. */
.mark { color: var(--tone); background: color-mix(in srgb, var(--tone) 13%, var(--background)); print-color-adjust: exact }
.is-booked { --tone: var(--booked); box-shadow: inset 0 0 0 1px var(--tone) }
.is-worked { --tone: var(--worked); color: var(--background); background: var(--tone) }
.is-canceled { --tone: var(--canceled) }
.is-fault { --tone: var(--fault); border-radius: 1rem; color: var(--background); background: var(--tone) }
.challenged { position: relative }
.challenged::after { content: ""; position: absolute; inset: -4px -4px auto auto; z-index: 1; width: 11px; height: 11px; border: 2px solid var(--background); border-radius: 50%; background: var(--unused) }

/* Calendars */
.months { display: grid; grid-template-columns: repeat(auto-fill, minmax(13rem, 1fr)); gap: 1.25rem 1.5rem }
.months h3 { margin-bottom: .4rem; font-size: 1rem }
.month { display: grid; grid-template-columns: repeat(7, minmax(0, 1fr)); gap: 2px; text-align: center }
.month > small { color: var(--muted-foreground); font-size: .7rem }
.month-picker { flex-wrap: nowrap; justify-content: space-between }
.month-picker h3 { min-width: 9rem; margin: 0; text-align: center }
.date { display: grid; place-items: center; aspect-ratio: 1; min-height: 0; padding: 0; border-radius: 4px; font-size: .82rem; font-variant-numeric: tabular-nums }
.date.mark { font-weight: 700 }
.date.is-canceled { text-decoration: line-through }
.date.is-fault { border-radius: 50% }
.date.outside { opacity: .3 }
.date.today { outline: 2px solid var(--brass) }
button.date { cursor: pointer }
button.date:hover { filter: brightness(.92) }

/* Booking, and the roster */
.booking-dialog { width: 25rem }
.booking-dialog .date { aspect-ratio: 5 / 4; font-size: .95rem }
.booking-dialog button.date:hover:enabled { box-shadow: inset 0 0 0 2px var(--booked) }
.booking-dialog button.date[aria-pressed=true] { color: var(--background); background: var(--booked); font-weight: 700 }
.allowance p { margin: 0 }
.roster .slot { min-width: 1.75rem; padding: .25rem 1px; text-align: center }
.roster th.slot small { display: block; font-size: .7rem }
.roster th.today { color: var(--foreground); font-weight: 700; box-shadow: inset 0 -3px var(--brass) }
.roster td.weekend { background: color-mix(in srgb, var(--brass) 14%, var(--background)) }
.roster .date { width: 1.6rem; margin-inline: auto }
.roster .date svg { width: .95rem; height: .95rem }
.roster .free { color: var(--muted-foreground); opacity: .35 }
.roster .free:is(:hover, :focus-visible) { opacity: 1; box-shadow: inset 0 0 0 1px var(--booked) }
.to-record li { flex-wrap: wrap }
.to-record li > div { flex: 1 1 12rem }
.to-record .when { min-width: 6rem }

/* A day's dialog, and challenges */
.day-dialog { width: 34rem }
.day-dialog header { align-items: start }
.timeline { display: grid; gap: .75rem; margin: 0; padding: 0 0 0 1rem; border-inline-start: 3px double var(--brass); list-style: none; overflow-wrap: anywhere }
.timeline :is(li, p) { margin: 0 }
.open-challenge { --gap: .75rem; border-color: var(--unused) }
.open-challenge :is(h3, p) { margin: 0 }
.waiting { --gap: 1rem; border-top: 3px solid var(--unused) }
.waiting h2 { font-size: 1.2rem }
.waiting blockquote { flex: 1 }
.versions { display: grid; grid-template-columns: auto 1fr; align-items: center; gap: .4rem 1rem }
.versions > * { margin: 0 }

/* Payments */
:is(.payments, .owner-balances) .stats, .everyone { display: flex; flex-wrap: wrap }
:is(.payments, .owner-balances) .stats > div, .everyone > div { flex: 1 1 8rem; min-width: min-content }
.owner-balances { --gap: .5rem }
.owner-balances h2 { font-size: 1.2rem; overflow-wrap: anywhere }
.owner-balances dd { font-size: 1.25rem }
.owner-balances li { flex-wrap: wrap }
.owner-balances li > div { flex: 1 1 9rem }

/* Seasons */
.checklist-title { margin-bottom: -.75rem; padding-top: .75rem; border-top: 1px solid var(--border); font-size: 1rem }
.checklist { display: flex; flex-wrap: wrap; gap: .5rem 1.75rem; margin: 0; padding: .4rem 0; list-style: none }
.checklist li { display: flex; align-items: center; gap: .4rem; margin: 0 }

@media (width >= 56rem) {
  .season-columns { grid-template-columns: minmax(0, 1fr) 21rem }
}

/* The staff's six links need the room. */
@media (48rem <= width < 72rem) {
  .shell nav svg, .shell > header .wide-only { display: none }
  .brand { font-size: 1rem; line-height: 1 }
}

@media (width < 36rem) {
  .stats .total:last-child { grid-column: 1 / -1 }
  .log-entry { flex-wrap: wrap }
  .roster td:first-child { min-width: 8.5rem; white-space: normal }
  .roster .date { width: 2.2rem }
}

@media print {
  .actions, [role=tablist] { display: none }
}
