.patch { fill: #d9b978; fill-opacity: 0.8; stroke: #8d6430; stroke-width: 2.5 }
.rope { fill: none; stroke: #6a4320; stroke-width: 2.5 }
.stake { fill: #9a6b3f; stroke: var(--ink); stroke-width: 1.3; stroke-linejoin: round }

.name {
  font: 700 calc(13px * var(--figure-scale)) var(--font-heading);
  text-anchor: middle;
  fill: #4a2e12;
}

.portrait { flex: none; width: 2.6rem }

.coat-0 { --fur: #f7efe0; --marking: #3a3330 }
.coat-1 { --fur: #97603a; --marking: #5b371f }
.coat-2 { --fur: #a9b0ba; --marking: #616a77 }
.coat-3 { --fur: #e8923c; --marking: #8d4c1c }
.coat-4 { --fur: #5c565a; --marking: #c08a52 }

.hound { fill: var(--fur); stroke: var(--ink); stroke-width: 1.3; stroke-linejoin: round; stroke-linecap: round }
.marking { fill: var(--marking) }
.pale { fill: #fff6e3 }
.dot { fill: var(--ink) }
.collar { stroke: var(--post-red); stroke-width: 5 }
.jaw { fill: #f59a9a; transform-origin: 6px -4px }
.noise { stroke-width: 2 }
.tail { transform-origin: -25px 2px; animation: wag 0.4s infinite alternate ease-in-out }

.barking { animation: leap 0.22s infinite alternate ease-out }
.barking .tail { animation-duration: 0.12s }
.barking .jaw { animation: snap 0.22s infinite alternate }

@keyframes wag { from { rotate: -14deg } to { rotate: 16deg } }
@keyframes leap { to { translate: 0 -3px; rotate: -7deg } }
@keyframes snap { to { rotate: 28deg } }
