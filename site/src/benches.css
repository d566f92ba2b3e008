/* Sizes are in ems, so that the projector's screen can scale a bench by its font size. */
.benches { display: flex; flex-wrap: wrap; gap: 0.75em }

.bench {
  container-type: inline-size;
  display: flex;
  flex: 1 1 9.5em;
  flex-direction: column;
  overflow: hidden;
  border: 1px solid var(--border);
  border-radius: var(--radius);
  background: var(--card);
}

.banner {
  display: flex;
  align-items: center;
  justify-content: space-between;
  gap: 0 0.75em;
  padding: 0.6em 1em;
  background: var(--side-fill);
  color: white;
}
h2 { margin: 0; color: inherit; font: 700 1.6em/1.1 var(--font-heading); overflow-wrap: anywhere }
.score { font-size: var(--score-size, 2.8em); font-weight: 700; line-height: 1.1; font-variant-numeric: tabular-nums }

ul { display: flex; flex: 1; flex-direction: column; margin: 0; padding: 0; list-style: none }
li { display: flex; flex: 1 0 auto; margin: 0; border-bottom: 1px solid var(--border) }
.nobody { padding: 1em }

/* The rebound is for another team. */
.waiting ul { opacity: 0.5 }

.seat { display: flex; flex: 1; align-items: center; gap: 0.3em 0.75em; padding: 0.65em 1em }
.name { flex: 1; font-size: 1.15em; font-weight: 600; overflow-wrap: anywhere }
.standing { display: flex; align-items: center; gap: 0.2em; color: var(--muted-foreground); font-size: 0.85em }
.standing > :global(svg) { width: 1.2em; height: 1.2em }
.over .eligible .standing { display: none }
.honors { background: var(--gold-wash) }
.honors .standing { color: var(--gold); font-weight: 700 }
.out { background: var(--muted) }
.out .name { color: var(--muted-foreground); text-decoration: line-through }
.out .standing { color: var(--wrong); font-weight: 700 }

/* Right answers are circles and wrong ones diamonds, so that color isn't the only difference. */
.marks { display: flex; gap: 0.8em }
.marks > span { display: flex; align-items: center; gap: 0.3em }
i { width: 0.95em; height: 0.95em; border: 0.1em solid var(--input); print-color-adjust: exact }
.right { border-radius: 50%; --mark: var(--right) }
.wrong { scale: 0.75; rotate: 45deg; --mark: var(--wrong) }
i.on { border-color: var(--mark); background: var(--mark) }

.meter { display: flex; flex-wrap: wrap; align-items: center; gap: 0.2em 0.7em; margin-top: auto; padding: 0.7em 1em }
.figures { display: flex; flex-wrap: wrap; color: var(--input) }
.figures > span { display: flex }
.figures :global(svg) { width: 1.25em; height: 1.25em }
.figures .on { color: var(--side) }
.figures .on.bonus { color: light-dark(#d99a00, var(--gold)) }
.figures .on :global(svg) { fill: currentColor }
.contributors { color: var(--muted-foreground); font-size: 0.9em }
.earned { margin-inline-start: auto; color: var(--gold); font-size: 0.9em }

@container (width < 19em) {
  .banner { flex-direction: column; align-items: stretch }
  .seat { flex-wrap: wrap; justify-content: space-between; gap: 0.2em }
  .banner, .seat, .meter { padding: 0.5em 0.7em }
  h2 { font-size: 1.2em }
  .score { font-size: 2.2em }
  .name { flex-basis: 100%; font-size: 1em }
  .standing { order: 1; font-size: 0.8em }
  .marks { gap: 0.5em; font-size: 0.75em }
  .earned { margin: 0 }
}
