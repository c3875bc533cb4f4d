.away > :global(.avatar) { filter: grayscale(1); opacity: .55 }
.door { display: flex; gap: .5rem }
.door button { min-height: 2.75rem }
.door button:disabled { opacity: .3 }
.room-mark { margin-bottom: .25rem }
