.state {
  display: flex;
  flex-wrap: wrap;
  align-items: center;
  gap: 0.75em 1.5em;
  padding: 0.9em 1.1em;
  border: 1px solid var(--border);
  border-radius: var(--radius);
  background: var(--card);
}
.halted { border-color: #e8821a; outline: 2px solid #e8821a; background: light-dark(#fff4e8, #33200c) }
.over { border-color: var(--gold-bright); background: var(--gold-wash) }

/* The least height keeps the benches still from one question to the next. */
.news { display: flex; flex: 1 1 26em; flex-wrap: wrap; align-items: center; gap: 0.5em 2em; min-height: 3.2em }
.stage { display: grid; gap: 0.35em; min-width: 13em }
h2 { margin: 0; font: 700 1.6em/1.15 var(--font-heading); overflow-wrap: anywhere }
progress { width: 100% }
.rebound { color: var(--primary-text); font-size: 1.1em; line-height: 1; overflow-wrap: anywhere }
.latest { flex: 1 1 14em; font-size: 1.05em }
.latest > p { margin: 0 }
small { font-size: 0.85em }

@media (width < 48rem) {
  :global(.at-desk) .state { gap: 0.3em; padding: 0.5em 0.7em }
  :global(.at-desk) .news { gap: 0.1em }
  :global(.at-desk) .stage { flex-basis: 100%; grid-template-rows: auto minmax(1.1em, auto); align-items: center; gap: 0.15em }
  :global(.at-desk) h2 { font-size: 1.35em }
  :global(.at-desk) .latest { min-height: 2.8em; font-size: 1em; line-height: 1.3 }

  /* Once a challenge is decided, each remark gets one line. The play by play has them whole. */
  :global(.at-desk) .state:not(.halted) :global(.remark) { contain: inline-size; overflow: hidden; margin: 0; text-overflow: ellipsis; white-space: nowrap }
}
