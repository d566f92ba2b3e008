.screen { --gap: 1.75rem }
.match { --gap: 0.75rem }
header { flex-wrap: nowrap; align-items: start; --gap: 0.25rem }
hgroup { display: flex; flex: 1; flex-wrap: wrap; align-items: center; gap: 0 0.75rem; overflow-wrap: anywhere }
.terms { margin: 0 }
.details { flex-basis: 100% }

/* A rebound leaves no time to scroll, so on the scorekeeper's phone each part gives up some room. */
@media (width < 48rem) {
  .at-desk { --gap: 0.4rem; margin-top: -0.75rem }
  .at-desk hgroup { min-width: 0; column-gap: 0.4rem }
  .at-desk h1 { flex: 1 1 0; max-width: max-content; overflow: hidden; font-size: 1.2rem; text-overflow: ellipsis; white-space: nowrap }
  .at-desk .terms { font-size: 0.75rem }
  .at-desk .details { margin: 0; overflow-x: auto; font-size: 0.75rem; line-height: 1.3; scrollbar-width: none; white-space: nowrap }
}
