.plays { margin: 0; padding: 0; list-style: none }
li { display: grid; grid-template-columns: 2rem 1fr; grid-auto-flow: column; align-items: baseline; gap: 0.75rem; margin: 0; padding-block: 0.6rem }
li + li { border-top: 1px solid var(--border) }
.question { color: var(--muted-foreground); font-weight: 600; text-align: end; font-variant-numeric: tabular-nums }

p { margin: 0; overflow-wrap: anywhere }
.play { display: flex; flex-wrap: wrap; align-items: center; gap: 0.25em 0.5em }
.play strong { color: var(--side) }
.play .badge { font-size: 0.8em }
.play :global(svg) { width: 1.1em; height: 1.1em }
.remark { margin-top: 0.25em; color: var(--muted-foreground) }
