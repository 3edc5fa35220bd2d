.backdrop { display: block; width: 100%; will-change: transform }

.sidewalk, .doorstep { fill: #d9ceb6 }
.joints { stroke: #c3b69a; stroke-width: 48; stroke-dasharray: 1.5 58.5 }

.undergrowth { fill: #1d4a2c }
.shade-0 { fill: #265b33 }
.shade-1 { fill: #2d6838 }
.shade-2 { fill: #36753d }
.shade-3 { fill: #448345 }

.fence-shadow { fill: none; stroke: #0003; stroke-width: 9 }
.rails { fill: none; stroke: #ebe3cf; stroke-width: 5 }
.posts { stroke: var(--chalk); stroke-width: 9; stroke-dasharray: 8 4 }
.pickets { fill: var(--chalk); stroke: #a99c80; stroke-width: 0.8 }
