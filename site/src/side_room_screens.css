.groups { display: grid; grid-template-columns: repeat(auto-fill, minmax(min(16rem, 100%), 1fr)); gap: 1rem }
.group { display: flex; flex-direction: column; align-items: start; gap: .75rem }
.group > * { margin: 0 }
.group dl { display: flex; flex: 1; flex-direction: column; gap: .5rem 2.5rem }
.group dt { color: var(--muted-foreground); font-size: .8rem }
.group dd { margin: 0; font-weight: 500 }

.first { grid-column: 1 / -1; border-color: var(--primary); box-shadow: 0 0 0 1px var(--primary) }
.first h2 { font-size: 1.75rem }
.first dl { flex-flow: row wrap }
.first dd { font-size: 1.1rem }
