.state {
  display: flex;
  flex-wrap: wrap;
  align-items: center;
  gap: 0.75em 1.5em;
  padding: 0.9em 1.1em;
  border: 1px solid var(--border);
  border-radius: var(--radius);
  background: var(--card);
}
.halted { border-color: #e8821a; outline: 2px solid #e8821a; background: light-dark(#fff4e8, #33200c) }
.over { border-color: var(--gold-bright); background: var(--gold-wash) }

/* The least height keeps the benches still from one question to the next. */
.news { display: flex; flex: 1 1 26em; flex-wrap: wrap; align-items: center; gap: 0.5em 2em; min-height: 3.2em }
.stage { display: grid; gap: 0.35em; min-width: 13em }
h2 { margin: 0; font: 700 1.6em/1.15 var(--font-heading); overflow-wrap: anywhere }
progress { width: 100% }
.rebound { color: var(--primary-text); font-size: 1.1em; line-height: 1; overflow-wrap: anywhere }
.latest { flex: 1 1 14em; font-size: 1.05em }
.latest > p { margin: 0 }
small { font-size: 0.85em }

/* On the scorekeeper's phone this has just one height, since the seats below it must keep still.
   What doesn't fit is scrolled to, and the page doesn't scroll to follow what shifts inside. */
@media (width < 48rem) {
  :global(.at-desk) .state { position: relative; display: block; padding: 0; border-width: 0 }
  :global(.at-desk) .news {
    flex: none;
    flex-flow: column;
    align-items: stretch;
    gap: 0.1em;
    height: 10em;
    overflow-y: auto;
    overflow-anchor: none;
    padding: 0.4em 0.7em;
    border: 1px solid;
    border-color: inherit;
    border-radius: inherit;
    outline: inherit;
    background: inherit;
  }
  :global(.at-desk) .stage { flex: none; grid-template-rows: auto minmax(1.1em, auto); align-items: center; gap: 0.15em; min-width: 0 }
  :global(.at-desk) h2 { font-size: 1.2em }
  :global(.at-desk) .latest { flex: 1 0 2.6em; min-height: 0; overflow-y: auto; font-size: 0.9em; line-height: 1.3 }

  /* If they're the quizmaster too, the button for the result goes beside the question, and the form
     for a decision is let out to take the desk's place. */
  :global(.at-desk) .state > :global(button) { position: absolute; inset-block-start: 0.3rem; inset-inline-end: 0.3rem; width: 6.5rem; height: 2.75rem; padding: 0 0.3rem; font-size: 0.8rem; line-height: 1.2; white-space: normal }
  :global(.at-desk) .state:has(> :global(button)) .stage { margin-inline-end: 6.5rem }
  :global(.at-desk) .state:has(:global(.decision)) { display: contents }

  /* An open challenge's reason gets all the room that can be spared. */
  :global(.at-desk) .halted .stage { grid-template-rows: auto }
  :global(.at-desk) .halted progress { display: none }
  :global(.at-desk) .halted :global(.remark) { margin: 0; font-size: 0.9em; line-height: 1.2 }

  /* Once a challenge is decided, each remark gets one line. The play by play has them whole. */
  :global(.at-desk) .state:not(.halted) :global(.remark) { contain: inline-size; overflow: hidden; margin: 0; text-overflow: ellipsis; white-space: nowrap }
}
