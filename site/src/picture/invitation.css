text {
  font-size: 23px;
  text-anchor: middle;
  fill: var(--chalk);
  stroke: #12351f;
  stroke-width: 7;
  stroke-linejoin: round;
  paint-order: stroke;
}

.warning-sign { font: 700 32px var(--font-heading) }
path { stroke: var(--chalk); stroke-width: 4; stroke-dasharray: 0 10; stroke-linecap: round }
.mime { animation: mime 2.4s infinite ease-in-out }

@keyframes mime {
  from { opacity: 0 }
  12% { translate: 0; opacity: 1 }
  80% { translate: 280px; opacity: 1 }
  to { translate: 280px; opacity: 0 }
}
