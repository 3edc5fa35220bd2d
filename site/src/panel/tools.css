.tools { flex: 1; display: flex; flex-direction: column; gap: 0.75rem }
.tools :global([role=tablist]) { display: flex; margin: 0 }
.tools :global([role=tab]) { flex: 1; justify-content: center; gap: 0.4rem; font-size: 1rem; font-weight: 600 }

.step {
  display: grid;
  place-content: center;
  width: 1.35rem;
  height: 1.35rem;
  border-radius: 50%;
  background: color-mix(in srgb, currentColor 15%, transparent);
  font-size: 0.8rem;
}

:global([aria-selected=true]) .step { background: var(--post-red); color: white }

.advice { flex: 1; display: flex; flex-direction: column; gap: 0.6rem; margin: 0; padding: 0 }
p { margin: 0 }
.fit { font-weight: 700 }
.fit + .muted { margin-top: -0.5rem }
.modes { display: flex; align-items: center; justify-content: space-between; gap: 0.5rem }
.length { white-space: nowrap }
.length b { font-size: 1rem; font-variant-numeric: tabular-nums }
.onward { margin-top: auto; min-height: 2.6rem; font-size: 1rem }

.rings { display: flex; flex-wrap: wrap; gap: 0.3rem; margin: 0; padding: 0; list-style: none }
.rings li { display: flex; align-items: center; margin: 0; padding-left: 0.6rem; border-radius: 1rem; background: var(--sky); color: var(--ink); font-size: 0.85rem }
.rings button { display: grid; padding: 0.35rem; color: inherit }

.goals { display: grid; gap: 0.3rem; margin-top: auto; font-weight: 700; text-align: center }
