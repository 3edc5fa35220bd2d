.scale { position: relative; height: var(--scale-height); background: #c3b69a; color: var(--ink) }
svg { display: block; width: 100%; height: 8px }
path { stroke: var(--ink); stroke-width: 1; vector-effect: non-scaling-stroke }
span { position: absolute; top: 9px; translate: -50%; font-size: 0.75rem; font-weight: 700; line-height: 1; white-space: nowrap }
