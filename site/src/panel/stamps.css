ul { display: flex; justify-content: space-between; margin: 0; padding: 0; list-style: none }

/* A stamp's sides are multiples of 8px, so that its holes come out even. */
.stamp { flex: none; width: 72px; height: 88px; margin: 0; padding: 6px; color: var(--muted-foreground) }

.print {
  display: grid;
  place-content: center;
  justify-items: center;
  gap: 3px;
  height: 100%;
  border: 1px dashed;
  font-size: 10.5px;
  font-weight: 700;
  line-height: 1.1;
  text-align: center;
}

.print :global(svg) { width: 28px; height: 28px }

/* The gradient punches the holes round a stamp's edge. */
.earned {
  background: radial-gradient(circle, transparent 2.4px, #fffaf0 2.8px) -4px -4px / 8px 8px;
  filter: drop-shadow(0 1px 1.5px #0008);
  color: white;
  animation: stick 0.35s calc(var(--turn) * 0.25s) backwards ease-in;
}

.earned .print { border: 0; background: var(--dye) }

.for-delivered { --dye: var(--post-red); --turn: 0; rotate: -3deg }
.for-located { --dye: var(--post-blue); --turn: 1; rotate: 2deg }
.for-thrifty { --dye: #2f6b3a; --turn: 2; rotate: -1.5deg }
.for-express { --dye: #7a3e9d; --turn: 3; rotate: 2.5deg }

@media (max-width: 359px) {
  .stamp { width: 64px; height: 80px; padding: 3px }
  .earned { padding: 5px }
  .print { font-size: 10px }
}

@keyframes stick { from { scale: 1.6; opacity: 0 } }
