.heading { display: grid; margin-bottom: 0.25rem }
.badges { --gap: 0.375rem; margin-top: 0.25rem }
.badges:empty { display: none }

.side {
  display: flex;
  justify-content: space-between;
  gap: 1rem;
  padding-inline-start: 0.625rem;
  border-inline-start: 4px solid var(--side);
  font: 700 1.25rem var(--font-heading);
}
.side b { font-family: var(--font-sans); white-space: nowrap }
.behind, .behind b { color: var(--muted-foreground); font-weight: 400 }

.first-steps { padding: 0; list-style: none; counter-reset: step }
.first-steps li { margin: 0 }
.first-steps li::before {
  display: block;
  color: var(--gold);
  font: 700 2rem var(--font-heading);
  content: counter(step);
  counter-increment: step;
}
.first-steps :is(a, strong) { font-size: 1.1rem; font-weight: 600 }
.first-steps p { margin-block: 0.5rem 0; color: var(--muted-foreground) }
