.state {
  display: flex;
  flex-wrap: wrap;
  align-items: center;
  gap: 0.75em 1.5em;
  padding: 0.9em 1.1em;
  border: 1px solid var(--border);
  border-radius: var(--radius);
  background: var(--card);
}
.halted { border-color: #e8821a; outline: 2px solid #e8821a; background: light-dark(#fff4e8, #33200c) }
.over { border-color: var(--gold-bright); background: var(--gold-wash) }

/* The least height keeps the benches still from one question to the next. */
.news { display: flex; flex: 1 1 26em; flex-wrap: wrap; align-items: center; gap: 0.5em 2em; min-height: 3.2em }
.stage { display: grid; gap: 0.35em; min-width: 13em }
h2 { margin: 0; font: 700 1.6em/1.15 var(--font-heading); overflow-wrap: anywhere }
progress { width: 100% }
.rebound { color: var(--primary-text); font-size: 1.1em; line-height: 1; overflow-wrap: anywhere }
.latest { flex: 1 1 14em; font-size: 1.05em }
.latest > p { margin: 0 }
small { font-size: 0.85em }
