.streets { width: min(40rem, 100vw - 1rem); max-width: none }
header { display: flex; align-items: center; justify-content: space-between }
h2 { font-size: 1.4rem }
h3 { font-size: 1rem }
h2, h3, p { margin: 0 }

ul { margin: 0.5rem 0 0; padding: 0; list-style: none }
li { display: flex; align-items: center; gap: 0.5rem; margin: 0; padding: 0.75rem 0; border-top: 1px solid var(--border) }
.about { flex: 0 1 10rem }
.pack { display: flex; flex: 1 }

@media (max-width: 640px) {
  .about { flex: 1 }
  .pack { display: none }
}
