.rim { fill: #8fe8ff22; stroke: var(--sky); stroke-width: 3.5 }
.handle { fill: var(--sky); stroke: var(--ink); stroke-width: 1.5 }
text { fill: var(--ink); font-size: 14px; font-weight: 700; text-anchor: middle; dominant-baseline: central }

.faint .rim { fill: none; stroke: var(--post-blue); stroke-width: 2.5; stroke-dasharray: 7 6 }
.faint .handle { scale: 0.35; fill: var(--post-blue) }
.faint text { display: none }

.swath, .risky, .safe-route, .footsteps { fill: none; stroke-linecap: round; stroke-linejoin: round }
.swath { stroke: #a5d46a; stroke-width: 13 }
.safe-route { stroke: #fffdf299 }
.risky { stroke: #f0503f; stroke-width: 13 }
.footsteps { stroke: var(--ink); stroke-width: 3.5; stroke-dasharray: 0 9 }

.corner { r: calc(7.5px * var(--figure-scale)); fill: var(--chalk); stroke: var(--ink); stroke-width: 2.5 }
.corner.held { r: calc(10px * var(--figure-scale)); fill: var(--sky) }
