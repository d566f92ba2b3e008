.challenge { flex: 1 1 22rem }
.challenge > div { flex: 1 1 8rem }

.decision { flex: 1 1 100%; gap: 0.75rem }
fieldset {
  display: grid;
  grid-template-columns: repeat(auto-fit, minmax(14rem, 1fr));
  gap: 0.5rem;
  margin: 0;
  padding: 0;
  border: 0;
}
.choice { align-items: start; padding: 0.75rem; border: 1px solid var(--input); border-radius: var(--radius); background: var(--card); cursor: pointer }
.choice:has(:checked) { border-color: var(--primary-text); box-shadow: inset 0 0 0 1px var(--primary-text) }
.choice > span { display: grid; gap: 0.125rem; overflow-wrap: anywhere }
.choice small { color: var(--muted-foreground); font-size: 0.875rem; font-weight: 400 }
.note { flex: 1 }
.note input { width: 100% }

/* On the scorekeeper's phone it takes the desk's place, so that it doesn't move the seats. */
@media (width < 48rem) {
  :global(.at-desk) .decision { flex: none; order: 1; gap: 0.25rem; padding: 0.25rem; border: 1px solid var(--border); border-radius: var(--radius); background: var(--card) }
  :global(.at-desk) fieldset { grid-template-columns: 1fr; gap: 0.25rem }
  :global(.at-desk) .choice { align-items: center; padding: 0.1rem 0.5rem; line-height: 1.15 }
  :global(.at-desk) .choice > span { gap: 0 }
  :global(.at-desk) .choice small { font-size: 0.75rem }
}
@media (width < 48rem) and (height >= 36rem) {
  :global(.at-desk) .decision { position: sticky; z-index: 1; bottom: 4.25rem }
}
