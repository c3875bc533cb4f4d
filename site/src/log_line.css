.line { display: grid; justify-items: start; gap: .1rem; padding-block: .25rem; text-align: start }
.what { font-weight: 500 }
.taught-to, .byline { color: var(--muted-foreground) }
.void :is(.what, .taught-to) { color: var(--muted-foreground); text-decoration: line-through }
