.screen { --gap: 1.75rem }
.match { --gap: 0.75rem }
header { flex-wrap: nowrap; align-items: start; --gap: 0.25rem }
hgroup { display: flex; flex: 1; flex-wrap: wrap; align-items: center; gap: 0 0.75rem; overflow-wrap: anywhere }
.terms { margin: 0 }
.details { flex-basis: 100% }

/* A rebound leaves no time to scroll, so on the scorekeeper's phone each part gives up some room. */
@media (width < 48rem) {
  .at-desk { --gap: 0.4rem; margin-top: -0.75rem }
  .at-desk h1 { font-size: 1.2rem }
  .at-desk .details { margin: 0; font-size: 0.75rem; line-height: 1.3 }
}
