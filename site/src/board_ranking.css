.top, .queue li { --light: var(--gap-color) }
.top.urgent, .queue li.urgent { --light: var(--urgent-color) }
.top.in-room, .why.in-room { --light: var(--room-color) }
ul, ol { margin: 0; padding: 0; list-style: none }
li { margin: 0 }

.why { display: inline-flex; align-items: center; gap: .3em; color: var(--light); font-weight: 600 }
.why :global(svg) { width: 1em; height: 1em }
.size { color: var(--light) }
.names .member:has(.waiting) { display: inline-block }
.waiting {
  padding: .05em .5em;
  border: 1px solid var(--room-color);
  border-radius: 1em;
  color: var(--room-color);
  font-size: .75em;
  font-weight: 500;
}
.take { flex: none; justify-self: start }

.top {
  display: grid;
  gap: 1em;
  border-color: color-mix(in srgb, var(--light) 60%, transparent);
  background-image: linear-gradient(160deg, color-mix(in srgb, var(--light) 16%, transparent), transparent 70%);
  box-shadow: 0 0 2.5em -1em var(--light);
}
.top header { display: flex; justify-content: space-between; gap: 1em }
.top .topic { margin-bottom: 0; font-size: 2.7em; line-height: 1.15; overflow-wrap: anywhere }
.count { display: grid; flex: none; align-content: start; justify-items: end; color: var(--muted-foreground) }
.count .size { font-size: 3.2em; line-height: 1 }

.shares { display: grid; grid-template-columns: repeat(auto-fit, minmax(9em, 1fr)); gap: 1em }
.share { padding-top: .5em; border-top: 1px solid #ffffff26 }
.share h3 { margin-bottom: .2em; color: var(--muted-foreground); font-size: .9em; font-weight: 400 }
.share li { font-size: 1.2em; font-weight: 600 }
.share p { margin-top: .2em; color: var(--light); font-size: .85em }

.queue { flex: 1 }
.queue li { display: flex; align-items: center; gap: .9em; padding-block: .45em }
.queue li + li { border-top: 1px solid #ffffff14 }
.queue li > div { flex: 1; min-width: 0 }
.queue .topic { margin-inline-end: .6em; font-size: 1.15em }
.queue .why { margin-inline-end: .6em; font-size: .85em }
.queue .size { font-size: 1.7em }
.place, .names, .more { color: var(--muted-foreground); font-size: .92em }

.left-out { color: var(--foreground); font-weight: 400; white-space: nowrap }

/* wall_sizes.stet works out the height of these panels on the wall, and has to change with them. */
@media (min-width: 1200px) and (orientation: landscape) {
  :global(.wall) :is(.top, .queue) { padding-block: .8em; overflow-wrap: anywhere }
  :global(.wall) :is(.top, .queue) .topic { font-size: var(--wall-size) }
  :global(.wall) .top { min-height: 0; overflow: hidden }
  :global(.wall) .shares:empty { display: none }
  :global(.wall) .top .more { margin-top: -.8em }
  :global(.wall) .queue li { padding-block: .25em }
}

@media (prefers-reduced-motion: no-preference) {
  .top { animation: rise .8s ease-out }
}
@keyframes rise {
  from { opacity: 0; translate: 0 4em }
}
