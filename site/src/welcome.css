.welcome { display: grid; min-height: 100dvh }
@media (width >= 52rem) { .welcome { grid-template-columns: 1fr 1fr } }

.pitch {
  display: grid;
  align-content: center;
  gap: 1.25rem;
  padding: clamp(1.5rem, 6vw, 5rem);
  background: var(--night);
  color: white;
}
.pitch > :global(svg) { width: 3rem; height: 3rem; color: var(--gold-bright) }
.pitch > * { margin: 0 }
h1 { font-size: clamp(2rem, 4.5vw, 3.5rem); line-height: 1.05 }
p { max-width: 30rem; font-size: 1.125rem; opacity: 0.85 }
blockquote { padding-inline-start: 1rem; border-inline-start: 3px solid var(--gold-bright); color: inherit; font: italic 1.25rem var(--font-heading) }
cite { display: block; margin-top: 0.4rem; color: var(--gold-bright); font: 0.875rem var(--font-sans) }
.door { display: grid; align-content: center; padding: 1.5rem }
