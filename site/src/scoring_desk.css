.pick { display: flex; align-items: stretch; width: 100%; height: auto; padding: 0; border-radius: 0; font: inherit; text-align: start }
.pick:disabled { opacity: 1 }
.pick:enabled:hover { background: color-mix(in oklab, var(--side) 7%, transparent) }
.pick[aria-pressed=true]:enabled {
  background: color-mix(in oklab, var(--side) 14%, transparent);
  box-shadow: inset 0 0 0 3px var(--side);
}

/* The desk stays in reach however long the benches are. */
.desk {
  position: sticky;
  bottom: 0.75rem;
  display: grid;
  grid-template-columns: 1fr 9rem 9rem auto auto;
  align-items: center;
  gap: 0.5rem;
  padding: 0.75rem 1rem;
  border: 1px solid var(--border);
  border-radius: var(--radius);
  background: var(--card);
  box-shadow: 0 4px 18px rgb(0 0 0 / 0.14);
}
.prompt { margin: 0; font-size: 1.1rem; font-weight: 600; overflow-wrap: anywhere }
.desk button { height: 3rem }
.ruling { font-size: 1.1rem; font-weight: 700 }
.ruling:enabled { border: 0; color: white }
.right:enabled { background: #18793e }
.wrong:enabled { background: #c2352b }

@media print { .desk { display: none } }
