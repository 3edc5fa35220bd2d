.upright, .cart { stroke: var(--ink); stroke-linejoin: round; stroke-linecap: round }
.upright { stroke-width: 1.3; scale: var(--figure-scale) }
.shadow { fill: #0003 }

/* A mailbox doesn't grow on a phone, since it has to fit the area that sketch.stet gives it. */
.mailbox .upright { scale: 1.1 }

.stone { fill: #d9ceb6; stroke: #0004; stroke-width: 1.5 }
.is-on_walk .stone { fill: var(--post-blue); stroke: var(--chalk); stroke-width: 2.5 }
.box { fill: #4d86d6 }
.door { fill: #b6d3f7 }
.flag { fill: #f0503f; transform-origin: 7px -19px; transition: rotate 0.4s }
.is-delivered .flag { rotate: 90deg }
.is-delivered .door { fill: var(--ink) }
.letter { fill: var(--chalk); animation: post 0.5s ease-out }

.leg { stroke-width: 4.5; transform-origin: 0 -14px }
.walking .leg { animation: stride 0.2s infinite alternate ease-in-out }
.walking .leg.back { animation-direction: alternate-reverse }
.cap { fill: var(--post-blue); transition: transform 0.4s ease-out }
.finished { translate: 32px 6px; transition: translate 0.5s }
.caught .cap { transform: translate(6px, -18px) rotate(-24deg) }

@keyframes post { from { translate: -18px -14px; opacity: 0 } }
@keyframes stride { from { rotate: -26deg } to { rotate: 26deg } }
