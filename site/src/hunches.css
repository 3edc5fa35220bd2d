.hunch { visibility: hidden; fill: #ffe9a8; fill-opacity: 0.026; stroke: #ffe9a8; stroke-opacity: 0.32 }
.hunch.fitting { visibility: visible }
circle { transition: cx 0.7s, cy 0.7s, r 0.7s }

label { margin: 0; font-weight: 700 }
p { margin: -0.4rem 0 0 }
