.entry { font-variant-numeric: tabular-nums; white-space: nowrap }

/* The names stay put while the rest scrolls, so they may only take so much of the screen. */
.name { display: block; width: max-content; max-width: 38vw; overflow-wrap: anywhere; white-space: normal }

.team { color: var(--side); font-weight: 700 }
.right { color: var(--right) }
.bonus { color: var(--gold) }
.wrong { color: var(--wrong) }
.legend { margin-top: 0.75rem }
