.report { display: grid; gap: 0.75rem }
h3 { margin: 0; font-size: 1.5rem; outline: none }
p { margin: 0 }

.lengths { display: flex; flex-wrap: wrap; justify-content: space-between; gap: 0 1rem; margin: 0 }
.lengths div { display: flex; align-items: baseline; gap: 0.35em }
dt { color: var(--muted-foreground); font-weight: 400 }
dd { margin: 0; font-weight: 700 }

.dogs { display: grid; gap: 0.2rem; margin: 0; padding: 0; list-style: none }
.dogs li { display: grid; grid-template-columns: auto 1fr auto; align-items: center; gap: 0 0.5rem; margin: 0 }
.dogs :global(svg) { grid-row: span 2 }
.dogs small { grid-column: span 2 }

.segmented { display: flex; width: 100% }
.segmented button { flex: 1 }

.onward { display: grid; gap: 0.4rem; margin-top: auto }
.onward button { min-height: 2.6rem; font-size: 1rem }
