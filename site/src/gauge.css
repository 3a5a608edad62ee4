figure { display: grid; gap: .9rem; margin-inline: 0 }
figcaption { display: flex; flex-wrap: wrap; gap: .25rem 1rem; font-size: .875rem; color: var(--muted-foreground) }
figcaption span { display: inline-flex; align-items: center; gap: .4rem }
figcaption .cell { flex: none; width: .75rem; height: .75rem }
figcaption .post { height: .9rem }

.gauge { position: relative; display: flex; gap: 2px; height: 1.6rem }
.gauge.fine { gap: 0 }
.gauge.fine .cell { border-radius: 0 }
.gauge .post { position: absolute; inset-block: -.35rem; translate: -50% }

.cell { flex: 1; border-radius: 2px; print-color-adjust: exact }
.worked { background: var(--worked) }
.booked { background: color-mix(in srgb, var(--booked) 45%, var(--background)) }
.unused { background: repeating-linear-gradient(135deg, var(--unused) 0 3px, color-mix(in srgb, var(--unused) 35%, var(--background)) 3px 6px) }
.spare { background: var(--border) }
.post { width: 3px; border-radius: 2px; background: var(--foreground); print-color-adjust: exact }
