.projector {
  --card: #12103a;
  --muted: #1d1a4b;
  --border: #322e70;
  --score-size: 4.2em;
  display: grid;
  grid-template: auto auto 1fr / minmax(0, 1fr);
  gap: 0.75em;
  height: 100dvh;
  overflow: hidden;
  padding: 1em 1.5em;
  background: var(--night);
  font-size: calc(var(--full-size) * var(--percent, 100) / 100);
}
.top { display: flex; align-items: center; justify-content: space-between }
h1 { margin: 0; color: var(--gold-bright); font-size: 1.7em }

/* The title and each remark get one line, so that they never cost the benches any size. Who
   challenged and what was decided stay whole. */
h1, .projector :global(.quote) { overflow: hidden; text-overflow: ellipsis; white-space: nowrap }
.projector :global(.remark) { display: flex; align-items: last baseline; gap: 0.3em }
.projector :global(.quote) { flex: 1 0 6em; width: 0 }

/* Seats share the height that's left, so they can give up their padding before the type shrinks. */
.projector :global(.seat) { padding-block: 0.15em }
