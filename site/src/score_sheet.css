.entry { font-variant-numeric: tabular-nums; white-space: nowrap }
.team { color: var(--side); font-weight: 700 }
.right { color: var(--right) }
.bonus { color: var(--gold) }
.wrong { color: var(--wrong) }
.legend { margin-top: 0.75rem }
