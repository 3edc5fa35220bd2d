.rim { fill: #8fe8ff22; stroke: var(--ring); stroke-width: 3.5 }
.handle { fill: var(--ring); stroke: var(--ink); stroke-width: 1.5 }
text { fill: var(--ink); font-size: 14px; font-weight: 700; text-anchor: middle; dominant-baseline: central }
