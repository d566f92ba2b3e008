.projector {
  --card: #12103a;
  --muted: #1d1a4b;
  --border: #322e70;
  --score-size: 4.2em;
  display: grid;
  grid-template-rows: auto auto 1fr;
  gap: 0.75em;
  min-height: 100dvh;
  padding: 1em 1.5em;
  background: var(--night);
}
.top { display: flex; align-items: center; justify-content: space-between }
h1 { margin: 0; color: var(--gold-bright); font-size: 1.7em }
