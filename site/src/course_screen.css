.topic-row { display: flex; flex: 1; align-items: center; gap: .25rem; min-width: 0 }
.topic-row > div { display: grid; flex: 1 }
.topic-row small { color: var(--muted-foreground) }
