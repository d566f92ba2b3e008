.screen { --gap: 1.75rem }
.match { --gap: 0.75rem }
header { flex-wrap: nowrap; align-items: start; --gap: 0.25rem }
hgroup { flex: 1; overflow-wrap: anywhere }
