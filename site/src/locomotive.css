.locomotive { width: 9.5rem; flex: none; --iron: light-dark(#26262a, #6b6b73) }
.steam { fill: light-dark(#dfdbd1, #55524b) }
.brass { fill: var(--brass) }
.iron { fill: var(--iron) }
.paint { fill: currentColor; stroke: light-dark(transparent, #ffffff40); stroke-width: .8 }
.glass { fill: var(--cream) }
.lining { fill: none; stroke: var(--brass) }
.beam { fill: #a52a22 }
.wheel { fill: currentColor; stroke: var(--iron); stroke-width: 3.5 }
.rod { fill: none; stroke: #d5d5d0; stroke-width: 3; stroke-linecap: round }
.rail { stroke: var(--iron); stroke-width: 2 }

.plate {
  display: inline-block;
  margin-inline-end: .2em;
  padding: .1em .6em;
  border: 2px solid var(--brass);
  border-radius: .5em;
  color: var(--cream);
  font: 700 .8em/1.3 var(--font-heading);
  letter-spacing: .06em;
  white-space: nowrap;
  vertical-align: .1em;
  print-color-adjust: exact;
}
