.map { display: flex; flex: 3 1 44em; flex-direction: column; gap: .9em; min-width: 0 }
.scroller { position: relative; flex: 1; overflow-x: auto; font-size: max(10px, var(--shrunk)) }
table { width: 100%; height: 100%; border: 0; font-size: 1em }
tr, th, td { height: auto; padding: 0; border: 0; background: none; font-size: 1em; vertical-align: middle }
th { color: var(--muted-foreground); font-weight: 400; white-space: nowrap }

.corner, tbody th { position: sticky; inset-inline-start: 0; z-index: 1; background: var(--panel-color) }
.corner { width: 1%; vertical-align: top }
.gutter { width: .9em; min-width: .9em }
.class-name { border-bottom: 1px solid #ffffff26; color: var(--foreground); font-weight: 600; text-align: center }
.person { padding-block: .5em; text-align: center; vertical-align: bottom }
.person span {
  display: inline-block;
  max-height: 8em;
  overflow: hidden;
  font-size: .9em;
  text-overflow: ellipsis;
  vertical-align: bottom;
  writing-mode: vertical-rl;
  rotate: 180deg;
}
tr:has(.lamp-gap, .lamp-urgent_gap) th { color: var(--foreground); font-weight: 600 }

/* The lamps differ in shape as well as in color. */
.cell { padding: .15em }
.lamp {
  display: grid;
  place-content: center;
  width: 1.45em;
  height: 1.45em;
  margin-inline: auto;
  border-radius: 50%;
  transition: background-color 1.5s, box-shadow 1.5s;
}
.lamp-urgent_gap { border-radius: 22%; background-color: var(--urgent-color); box-shadow: 0 0 .8em -.1em var(--urgent-color) }
.lamp-gap { background-color: var(--gap-color); box-shadow: 0 0 .8em -.1em var(--gap-color) }
.lamp-received, .lamp-closed_tonight { background-color: #1a2436 }
.lamp-closed_tonight::after { content: "✓" / ""; color: #5fd39b; font-size: .9em; line-height: 1 }
.lamp-to_come { background: radial-gradient(circle, #33415a .1em, transparent .13em) }

.next {
  display: block;
  border: 1px dashed #55678a;
  border-radius: 1em;
  color: var(--muted-foreground);
  font-size: .8em;
  line-height: 1.7;
  text-align: center;
  white-space: nowrap;
}

.legend { display: flex; flex-wrap: wrap; gap: .4em 1.4em; margin: 0; padding: 0; color: var(--muted-foreground); font-size: .8em }
.legend li { display: flex; align-items: center; gap: .5em; margin: 0 }

.no-room { margin: 0; color: var(--muted-foreground); font-size: .92em }
.no-room em { color: var(--foreground) }

/* On the wall, a row or a column takes at least 1.25em, and the headings 9.8em. The widths in
   lamp_grid.stet have to change with these rules. */
@media (min-width: 1200px) and (orientation: landscape) {
  :global(.wall) .scroller { container-type: size; font-size: 1em }
  :global(.wall) table {
    font-size: min(1em, 100cqh / (var(--rows) * 1.25 + 9.8), 100cqw / (var(--people) * 1.25 + var(--margin)));
    line-height: 1.15;
  }
  :global(.wall) .gutter { width: var(--wall-gutter); min-width: var(--wall-gutter) }
  :global(.wall) .cell { padding: 0 }
  :global(.wall) .cell .lamp {
    --size: min(1.45em, (100cqh - 9.8em) / var(--rows) - .2em, (100cqw - var(--margin) * 1em) / var(--people) - .2em);
    width: var(--size);
    height: var(--size);
  }
  :global(.wall) .next { margin-inline: .15em; line-height: min(1.7em, (100cqh - 12.25em) / var(--rows) - .35em) }
  :global(.wall) .class-name span {
    display: block;
    min-width: var(--wall-width);
    overflow: hidden;
    text-overflow: ellipsis;
    contain: inline-size;
  }
}
