.screen { --gap: 1.75rem }
.match { --gap: 0.75rem }
header { flex-wrap: nowrap; align-items: start; --gap: 0.25rem }
hgroup { display: flex; flex: 1; flex-wrap: wrap; align-items: center; gap: 0 0.75rem; overflow-wrap: anywhere }
.terms { margin: 0 }
.details { flex-basis: 100% }
