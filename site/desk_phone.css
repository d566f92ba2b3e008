/* The whole layout of the scorekeeper's phone, which is their match screen at under 48rem wide.
   It arranges the parts of several views, so it's here and not in the sheet of any one of them.
   It's read before those sheets, so each selector has to be more specific than theirs.

   A rebound leaves no time to scroll, and no seat may move under a thumb. So everything above the
   seats has one height, and three benches of four fit a touch screen of 390 by 800, in pixels:

      52  the app's bar
      44  the title and the details, a line each
     160  the news: the question and the latest ruling
     266  the benches: 30 for a team and its score, 46 for each seat, and 51 for the bonus rows
     178  the form for a decision, or else the desk, which takes 141
      56  the navigation bar
      39  the gaps between them

   That leaves 5 to spare. src/phone.tests measures that it all fits, and that no seat moves. */

@media (width < 48rem) {
  .match.at-desk {
    --gap: 0.4rem;
    --news-height: 10em;
    --least-tap-height: 2.75rem;
    --result-button-width: 6.5rem;

    /* The look's navigation bar is 3.5rem high, and the desk floats 0.75rem above it. */
    --above-navigation: calc(3.5rem + 0.75rem);

    margin-top: -0.75rem;
  }

  /* ## The title and the details */

  .at-desk > header > hgroup { min-width: 0; column-gap: 0.4rem }
  .at-desk > header > hgroup h1 { flex: 1 1 0; max-width: max-content; overflow: hidden; font-size: 1.2rem; text-overflow: ellipsis; white-space: nowrap }
  .at-desk > header > hgroup .terms { font-size: 0.75rem }
  .at-desk > header > hgroup .details { margin: 0; overflow-x: auto; font-size: 0.75rem; line-height: 1.3; scrollbar-width: none; white-space: nowrap }

  /* ## The news */

  /* The news draws the box, so that the form for a decision can leave it. What doesn't fit is
     scrolled to, and the page doesn't scroll to follow what shifts inside. */
  .at-desk .state { position: relative; display: block; padding: 0; border-width: 0 }
  .at-desk .news {
    flex: none;
    flex-flow: column;
    align-items: stretch;
    gap: 0.1em;
    height: var(--news-height);
    overflow-y: auto;
    overflow-anchor: none;
    padding: 0.4em 0.7em;
    border: 1px solid;
    border-color: inherit;
    border-radius: inherit;
    outline: inherit;
    background: inherit;
  }
  .at-desk .stage { flex: none; grid-template-rows: auto minmax(1.1em, auto); align-items: center; gap: 0.15em; min-width: 0 }
  .at-desk .stage h2 { font-size: 1.2em }
  .at-desk .latest { flex: 1 0 2.6em; min-height: 0; overflow-y: auto; font-size: 0.9em; line-height: 1.3 }

  /* If they're the quizmaster too, the button for the result goes beside the question. */
  .at-desk .state > button {
    position: absolute;
    inset-block-start: 0.3rem;
    inset-inline-end: 0.3rem;
    width: var(--result-button-width);
    height: var(--least-tap-height);
    padding: 0 0.3rem;
    font-size: 0.8rem;
    line-height: 1.2;
    white-space: normal;
  }
  .at-desk .state:has(> button) .stage { margin-inline-end: var(--result-button-width) }

  /* An open challenge's reason gets all the room that can be spared. */
  .at-desk .halted .stage { grid-template-rows: auto }
  .at-desk .halted progress { display: none }
  .at-desk .halted .remark { margin: 0; font-size: 0.9em; line-height: 1.2 }

  /* Once a challenge is decided, each remark gets one line. The play by play has them whole. */
  .at-desk .state:not(.halted) .remark { contain: inline-size; overflow: hidden; margin: 0; text-overflow: ellipsis; white-space: nowrap }

  /* ## The benches, which share one row */

  .at-desk .benches { flex-wrap: nowrap; gap: 0.3em }
  .at-desk .bench .banner { flex-flow: row wrap; align-items: center; gap: 0 0.3em; padding: 0.25em 0.5em }
  .at-desk .bench h2 { font-size: 1.05em }

  /* A score keeps room for all the digits that it could reach, so that it never pushes its team's
     name onto another line. Eleven quizzers can score at most 970, so it takes twelve to need four. */
  .at-desk .bench .score { min-width: 3.1ch; margin-inline-start: auto; font-size: 1.25em; text-align: end }
  .at-desk .bench:has(li:nth-child(12)) .score { min-width: 4.1ch }

  /* A seat's size doesn't depend on its marks, or on the bonus rows. */
  .at-desk .bench li { flex: none }
  .at-desk .bench .seat { display: grid; grid-template: auto 1em / minmax(0, 1fr); gap: 0.1em; align-content: center; min-width: 0; min-height: var(--least-tap-height); padding: 0.25em 0.5em }
  .at-desk .bench .name { font-size: 1em; line-height: 1.2 }
  .at-desk .bench .marks { grid-area: 2 / 1; gap: 0.5em; font-size: min(0.7em, 6.5cqi) }
  .at-desk .bench .standing { grid-area: 2 / 1; justify-self: end; font-size: 0.75em; line-height: 1 }
  .at-desk .bench .standing > svg { display: none }
  .at-desk .bench .meter { gap: 0 0.5em; padding: 0.3em 0.4em; font-size: 0.8em; line-height: 1.2 }

  /* ## The desk */

  .at-desk .desk { bottom: var(--above-navigation); grid-template-columns: 1fr 1fr; padding: 0.5rem; gap: 0.375rem }
  .at-desk .desk .prompt { grid-column: 1 / -1; font-size: 1rem; line-height: 1.2; text-align: center }
  .at-desk .desk button:not(.ruling) { height: 2.25rem }

  /* ## The form for a decision, if they're the quizmaster too */

  /* It leaves the news and takes the desk's place, so that it doesn't move the seats. */
  .at-desk .state:has(.decision) { display: contents }
  .at-desk:has(.decision) .desk { display: none }
  .at-desk .decision { flex: none; order: 1; gap: 0.25rem; padding: 0.25rem; border: 1px solid var(--border); border-radius: var(--radius); background: var(--card) }
  .at-desk .decision fieldset { grid-template-columns: 1fr; gap: 0.25rem }
  .at-desk .decision .choice { align-items: center; padding: 0.1rem 0.5rem; line-height: 1.15 }
  .at-desk .decision .choice > span { gap: 0 }
  .at-desk .decision .choice small { font-size: 0.75rem }
}

/* The form floats as the desk does, but only with room left over for the benches. The bars, the
   title, the news and the form take about 32rem, so on a phone on its side it would cover them. */
@media (width < 48rem) and (height >= 36rem) {
  .at-desk .decision { position: sticky; z-index: 1; bottom: var(--above-navigation) }
}

/* A third of an upright phone has room for a quizzer's marks, or for how they retired, but not for
   both. */
@media (width < 32rem) {
  .at-desk .three :is(.eligible .standing, .seat:not(.eligible) .marks) { display: none }
  .at-desk .three .marks { font-size: min(0.7em, 9cqi) }
  .at-desk .three .standing { justify-self: start }
}
