.rule { display: grid; align-content: start; gap: 0.5rem }
.rule > :global(svg) { width: 1.75rem; height: 1.75rem; color: var(--gold) }
h2 { margin: 0; font: 700 1.3rem var(--font-heading) }
p { margin: 0; font-size: 1rem }
