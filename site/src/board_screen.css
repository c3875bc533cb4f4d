/* Everything on the board is sized in em, so that it grows to fill a screen on the wall. */
.control-room {
  display: flex;
  flex-direction: column;
  gap: 1em;
  min-height: calc(100dvh - var(--look-bars, 0px));
  padding: 1.1em 1.5em 1.5em;
  background: #05080f;
  font-size: max(14px, min(1.05vw, 1.8vh));
  font-variant-numeric: tabular-nums;
  line-height: 1.35;
}

header { display: flex; flex-wrap: wrap; align-items: center; gap: .75em 2em }
hgroup { flex: 1 1 14em }
h1 { font-size: 1.7em }
hgroup p { margin: 0; font-size: 1em }

.figures { display: flex; gap: clamp(1em, 3vw, 3em) }
.figures dt { color: var(--muted-foreground); font-size: .85em }
.figures dd { margin: 0; font-size: 2em; font-weight: 600; line-height: 1.1 }
.figures small { color: var(--muted-foreground); font-size: .5em; font-weight: 400 }

.session { display: flex; flex-wrap: wrap; align-items: center; gap: .5em 3em; padding-block: .6em; border-color: var(--room-color) }
.session > div { display: flex; flex-wrap: wrap; align-items: baseline; gap: .1em 1em }
.session .eyebrow { margin: 0; color: var(--room-color) }
.session h2 { margin-bottom: 0; font-size: 1.5em; overflow-wrap: anywhere }
.session ul { display: flex; flex: 1 1 16em; flex-wrap: wrap; gap: .1em 1.5em; margin: 0; padding: 0; list-style: none }
.session li { margin: 0; font-size: 1.2em; font-weight: 600 }

.panels { display: flex; flex: 1; flex-wrap: wrap; gap: 1em }
.ranking { display: flex; flex: 2 1 27em; flex-direction: column; gap: 1em; min-width: 0 }

.quiet { display: grid; flex: 1; place-content: center; justify-items: center; gap: .5em; text-align: center }
.quiet :global(svg) { width: 3em; height: 3em; color: var(--muted-foreground) }
.quiet h2 { font-size: 1.8em }
.quiet p { color: var(--muted-foreground) }

/* wall_sizes.stet relies on this font, and on at least 98.7em by 55.5em. A small window scrolls. */
@media (min-width: 1200px) and (orientation: landscape) {
  .wall, .wall :global(*) { font-family: Arial, "Liberation Sans", Helvetica, Roboto, sans-serif }
  .wall { height: 100dvh; font-size: min(1.0125vw, 1.8vh) }
  .wall .session { overflow-wrap: anywhere }
  .wall .session h2 { font-size: var(--wall-size) }
  .wall .session ul { flex-basis: auto }
  .wall .panels { flex-wrap: nowrap; min-height: 0 }
  .wall .ranking:not(:only-child) { flex: 0 0 36.5em }
}
