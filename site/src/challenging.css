.challenge { flex: 1 1 22rem }
.challenge > div { flex: 1 1 8rem }

.decision { flex: 1 1 100%; gap: 0.75rem }
fieldset {
  display: grid;
  grid-template-columns: repeat(auto-fit, minmax(14rem, 1fr));
  gap: 0.5rem;
  margin: 0;
  padding: 0;
  border: 0;
}
.choice { align-items: start; padding: 0.75rem; border: 1px solid var(--input); border-radius: var(--radius); background: var(--card); cursor: pointer }
.choice:has(:checked) { border-color: var(--primary-text); box-shadow: inset 0 0 0 1px var(--primary-text) }
.choice > span { display: grid; gap: 0.125rem; overflow-wrap: anywhere }
.choice small { color: var(--muted-foreground); font-size: 0.875rem; font-weight: 400 }
.note { flex: 1 }
.note input { width: 100% }
