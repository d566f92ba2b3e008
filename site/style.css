@import "stet/look";
@import "./desk_phone.css";

/* The build works out the page's colors from this one. */
@palette { color: #3f3a9e; gray: warm }

:root {
  --font-heading: "Iowan Old Style", "Palatino Linotype", Palatino, Georgia, serif;
  --radius: 0.625rem;
  --night: #1d1a4b;

  --right: light-dark(#1c8a47, #58cf87);
  --wrong: light-dark(#c2352b, #f58a80);

  /* Gold is kept for honors and bonuses. */
  --gold: light-dark(#855b00, #f3c65a);
  --gold-bright: #f3c65a;
  --gold-wash: light-dark(#fdf3d5, #3a2f10);
}

/* Each team has a color for the length of a match. None is the red or the green of a ruling. White
   text can be read on a --side-fill. */
.side-0 { --side: light-dark(#1b5cb0, #8dbbf7); --side-fill: #1b5cb0 }
.side-1 { --side: light-dark(#8b2a7d, #e9a0dd); --side-fill: #8b2a7d }
.side-2 { --side: light-dark(#0d6a78, #6fcfdd); --side-fill: #0d6a78 }

main section { border-top: 1px solid var(--border) }
main hgroup p { max-width: none }
.brand { font-family: var(--font-heading); font-size: 1.2rem; white-space: nowrap }
.badge.gold { background: var(--gold-wash); color: var(--gold) }
.me { display: flex; align-items: center; gap: 0.5rem; color: inherit; text-decoration: none }
@media (width < 66rem) { .my-name { display: none } }
.single-form { max-width: 26rem }
.form-dialog { width: 32rem }
.form-dialog [role=combobox]:not(.multi-select *) { width: 100% }
.pair { display: grid; grid-template-columns: repeat(2, minmax(0, 1fr)); gap: 1rem }
.teams-field { display: grid; gap: 0.375rem }
.row-actions { flex-wrap: nowrap; justify-content: end; --gap: 0.25rem }

/* Cards that are links, side by side */
.tiles { display: grid; grid-template-columns: repeat(auto-fill, minmax(min(19rem, 100%), 1fr)); gap: 1rem }
.tile { display: grid; align-content: start; gap: 0.5rem; color: inherit; text-decoration: none; overflow-wrap: anywhere }
.tile:hover { border-color: var(--primary-text) }
.tile h2 { margin: 0; font: 700 1.3rem var(--font-heading) }
.tile p { display: flex; align-items: center; gap: 0.5rem; margin: 0; color: var(--muted-foreground) }

.score-sheet :is(th, td):not(:first-child, :last-child) { min-width: 2.5rem; padding-inline: 0.25rem; border-inline-end: 1px solid var(--border); text-align: center }
.score-sheet tr:has(.team) { --row-background: var(--muted) }

.standings :is(th, td):first-child { width: 4rem }
@media (width < 48rem) { .standings :is(th, td) { padding-inline: 0.3rem } }

.notice {
  display: grid;
  place-content: center;
  justify-items: center;
  gap: 1rem;
  min-height: 60dvh;
  padding: 1.5rem;
  text-align: center;
}
.notice > * { max-width: 32rem; margin: 0 }
.notice > svg { width: 3rem; height: 3rem; color: var(--primary-text) }

/* Signing in */
.sign-in { width: 100%; max-width: 24rem; margin-inline: auto }
.signed-out { visibility: hidden }
.sign-in-again { width: 26rem; border: 0; background: none; box-shadow: none }
.sign-in-again[open] { display: grid; gap: 1rem }
.sign-in-again > .row { order: -1 }
.sign-in-again::backdrop { background: var(--background) }
fieldset[name=code] { display: contents }
