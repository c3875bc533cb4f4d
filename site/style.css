@import "stet/look";

/* The build works out the page's colors from this one, the blue of an evening sky. */
@palette { color: #3f51b5; gray: cool }

/* Signing in */
.centered { width: 100%; max-width: 30rem; margin-inline: auto; padding: 12vh 1rem 2rem; align-content: start }
.sign-in { width: 100%; max-width: 24rem; margin-inline: auto }
.sign-in hgroup svg { width: 2.25rem; height: 2.25rem; color: var(--primary-text) }
.signed-out { visibility: hidden }
.sign-in-again { width: 26rem; border: 0; background: none; box-shadow: none }
.sign-in-again[open] { display: grid; gap: 1rem }
.sign-in-again > .row { order: -1 }
.sign-in-again::backdrop { background: var(--background) }

/* Layout */
.list small { white-space: normal }
.toasts { --toasts-inset: auto 1rem 4.5rem auto }  /* This clears a phone's bottom bar. */
.short-form { max-width: 36rem }
.with-aside { display: grid; grid-template-columns: minmax(0, 1fr); gap: 2rem; align-items: start }
@media (min-width: 60rem) {
  .with-aside { grid-template-columns: minmax(0, 1fr) 21rem }
}

.subnav { display: flex; gap: 1.5rem; border-bottom: 1px solid var(--border) }
.subnav a {
  padding-block: .5rem;
  border-bottom: 2px solid transparent;
  color: var(--muted-foreground);
  font-weight: 500;
  text-decoration: none;
}
.subnav a[aria-current] { border-color: var(--primary); color: var(--foreground) }

.eyebrow {
  color: var(--muted-foreground);
  font-size: .75rem;
  font-weight: 600;
  letter-spacing: .08em;
  text-transform: uppercase;
}

/* Forms */
.field-pair { display: grid; grid-template-columns: repeat(auto-fit, minmax(11rem, 1fr)); gap: 1rem }
.picker { display: grid; gap: .4rem }
.ticks { display: grid; grid-template-columns: repeat(auto-fill, minmax(10.5rem, 1fr)); gap: .5rem }
.tick { width: auto; padding: .65rem .75rem; border: 1px solid var(--border); border-radius: var(--radius) }
.tick:has(:checked) { border-color: var(--primary); background: color-mix(in srgb, var(--primary) 9%, transparent) }
.tick-label { display: grid }
.tick-label small { color: var(--muted-foreground) }
.tick-label .in-room { color: var(--room-color) }
.tick-label .caution { color: var(--urgent-color) }

/* A gap is blue on every screen, and amber if the next lesson depends on it. The side room is violet. */
:root {
  --gap-color: light-dark(#075985, #5cc8ff);
  --urgent-color: light-dark(#8a4500, #ffb938);
  --urgent-background: light-dark(#ffe9bd, #ffb93826);
  --room-color: light-dark(#6b21a8, #d3a8ff);
}
.badges { display: flex; flex-wrap: wrap; gap: .25rem }
.badges:empty { display: none }
.badge.gap {
  border-color: transparent;
  background: color-mix(in srgb, currentColor 12%, transparent);
  color: var(--gap-color);
}
.badge.in-room { background: color-mix(in srgb, currentColor 12%, transparent); color: var(--room-color) }
.badge.gap.urgent { background: var(--urgent-background); color: var(--urgent-color) }

/* The panels on the board */
.board-panel {
  --panel-color: #0b111d;
  padding: 1em 1.25em;
  border: 1px solid #1c2638;
  border-radius: .7em;
  background-color: var(--panel-color);
}
.control-room :is(h1, h2, h3) { margin-top: 0 }
.board-panel .eyebrow { font-size: .8em }
