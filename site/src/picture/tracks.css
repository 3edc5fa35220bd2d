line { stroke-linecap: round }
text { fill: var(--ink); font-weight: 700; text-anchor: middle; dominant-baseline: central }

.track { stroke: var(--barks); stroke-width: calc(1.7px * var(--figure-scale)); stroke-dasharray: 8 6 }
.track:last-of-type { stroke-width: calc(3.2px * var(--figure-scale)) }
.track.barks-0 { stroke-dasharray: none }
.track.fits { opacity: 0.4; stroke-width: calc(1.6px * var(--figure-scale)) }

.face { scale: var(--figure-scale); font-size: 17px; animation: pop 0.35s ease-out }
.face.fits { scale: calc(var(--figure-scale) * 0.75) }
.face circle, .bubble rect { fill: var(--barks); stroke: var(--ink); stroke-width: 1.6 }

.track, .count { transition: opacity 0.12s }
.track.dimmed, .count.dimmed { opacity: 0.22 }
.track.picked { opacity: 1; stroke-width: calc(5px * var(--figure-scale)) }
.picked .face { scale: calc(var(--figure-scale) * 1.15) }
.picked .face circle { stroke-width: 3 }

.tag rect { fill: var(--ink); stroke: var(--chalk) }
.too-many rect { fill: var(--post-red) }
.tag text { fill: white; font-size: 12px }

.aim { stroke: var(--chalk); stroke-width: 4; stroke-dasharray: 0 10 }
.pivot { fill: var(--chalk); stroke: var(--ink); stroke-width: 2 }
.wake { stroke: #d6f5a866; stroke-width: 9 }

.bubble { font: 24px var(--font-heading); animation: shout 0.3s }

@keyframes pop { from { scale: 0 } 60% { scale: 1.8 } }

@keyframes shout { from { scale: 0.5; opacity: 0 } 55% { scale: 1.1 } }
