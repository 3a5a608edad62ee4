.statement { --gap: .75rem }
dl { display: block }
h3:not(:first-child) { padding-top: .75rem }
.line { display: flex; justify-content: space-between; gap: 1rem; padding-block: .3rem }
dt { color: inherit }
dd { margin: 0; white-space: nowrap; font-variant-numeric: tabular-nums }
.sum { margin-top: .3rem; border-top: 1px solid var(--foreground); border-bottom: 3px double var(--foreground); font-weight: 700 }
p { font-size: .875rem }
