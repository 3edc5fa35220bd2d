.cut { fill: none; stroke: white; stroke-width: 230; stroke-linecap: round; stroke-linejoin: round; animation: widen 0.5s }
.half-mown { mask: url(#mown) }
.turf { fill: #76b34f }
.stripe { fill: #84bf5a }

@keyframes widen { from { stroke-width: 13 } }
