.path { display: grid; grid-template-columns: repeat(auto-fill, minmax(10rem, 1fr)); gap: .5rem; padding: 0 }
.path li {
  display: grid;
  align-content: space-between;
  margin: 0;
  padding: .6rem .75rem;
  border: 1px solid color-mix(in srgb, var(--tone) 28%, transparent);
  border-radius: var(--radius);
  background: color-mix(in srgb, var(--tone) 9%, transparent);
  font-weight: 500;
}
.path small { color: var(--tone); font-weight: 400 }
.step-received { --tone: light-dark(#17663f, #5fd39b) }
.step-gap { --tone: var(--gap-color) }
.path :is(.step-gap, .step-urgent_gap) { border-color: var(--tone); box-shadow: 0 0 0 1px var(--tone); font-weight: 600 }
.path .step-urgent_gap { --tone: var(--urgent-color); background: var(--urgent-background) }
.path .step-to_come { --tone: var(--muted-foreground); background: none }
.path .next { border: 1px dashed var(--primary) }
h2 { margin: 1rem 0 0 }
