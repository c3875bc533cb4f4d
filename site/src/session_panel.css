.session { border-color: var(--room-color); box-shadow: 0 0 0 1px var(--room-color) }
.session .eyebrow { color: var(--room-color) }
.session h2 { margin: 0; font-size: 1.75rem }
.session h3 { margin-block: 0 .5rem; color: var(--muted-foreground); font-size: .9rem; font-weight: 500 }
