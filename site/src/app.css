main {
  /* The yard is as large as it can be with all of it in the window, and its scale too. */
  --scale-height: 1.5rem;
  --board-width: max(20rem, (100dvh - 6rem - var(--scale-height)) * 816 / 696);
  display: grid;
  grid-template-columns: minmax(0, var(--board-width)) 22rem;
  gap: 0.75rem 1.25rem;
  place-content: start center;
  align-items: start;
  padding: 0.9rem 1.25rem;
}

header { grid-column: 1 / -1; display: flex; align-items: center; gap: 0.25rem }

h1 { display: flex; align-items: center; gap: 0.45em; margin: 0 auto 0 0; font-size: 1.55rem }
h1 img { width: 1.35em }

/* The panel is an airmail envelope. */
aside {
  align-self: stretch;
  display: flex;
  flex-direction: column;
  gap: 1rem;
  padding: 1.1rem;
  border: 7px solid transparent;
  border-radius: 16px;
  background:
    linear-gradient(var(--paper) 0 0) padding-box,
    repeating-linear-gradient(-45deg, var(--post-red) 0 14px, var(--paper) 0 26px, var(--post-blue) 0 40px, var(--paper) 0 52px) border-box;
  box-shadow: 0 1px 2px #0003, 0 10px 30px -12px #0006;
}

.address { display: grid; grid-template-columns: 1fr auto; align-items: center }
.address h2 { margin: 0; font-size: 1.3rem }
.address p { grid-column: 1 / -1; margin: 0 }

@media (max-width: 900px) and (orientation: portrait), (max-width: 640px) {
  main { grid-template-columns: minmax(0, 42rem); gap: 0.5rem; padding: 0.5rem }
  h1 { font-size: 1rem }
  aside { padding: 0.8rem; gap: 0.75rem; border-width: 5px; border-radius: 10px }
}
