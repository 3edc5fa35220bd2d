.help { width: min(36rem, 100vw - 1rem); max-width: none }
h2 { font-size: 1.4rem; outline: none }
ol { display: grid; gap: 0.4rem; padding-left: 1.3rem }

svg { width: 100%; border-radius: 10px; background: #2d6838 }
.reach { fill: #d9b978; fill-opacity: 0.45; stroke: #d9b978; stroke-width: 2 }
path { stroke: var(--barks); stroke-width: 3; stroke-dasharray: 8 6 }
.barks-0 path { stroke-dasharray: none }
.heard { fill: var(--barks) }
text { fill: var(--ink); font-size: 17px; font-weight: 700; text-anchor: middle; dominant-baseline: central }
