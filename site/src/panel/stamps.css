ul { display: flex; justify-content: space-evenly; margin: 0; padding: 0; list-style: none }

.stamp { width: 88px; height: 88px; margin: 0; padding: 7px; color: var(--muted-foreground) }

.print {
  display: grid;
  place-content: center;
  justify-items: center;
  gap: 3px;
  height: 100%;
  padding: 2px;
  border: 1px dashed;
  font-size: 10.5px;
  font-weight: 700;
  line-height: 1.1;
  text-align: center;
}

.print :global(svg) { width: 28px; height: 28px }

/* The gradient punches the holes round a stamp's edge. */
.earned {
  background: radial-gradient(circle, transparent 2.4px, #fffaf0 2.8px) -4px -4px / 8px 8px;
  filter: drop-shadow(0 1px 1.5px #0008);
  color: white;
  animation: stick 0.35s calc(var(--turn) * 0.25s) backwards ease-in;
}

.earned .print { border: 0; background: var(--dye) }

.for-delivered { --dye: var(--post-red); --turn: 0; rotate: -3deg }
.for-located { --dye: var(--post-blue); --turn: 1; rotate: 2deg }
.for-thrifty { --dye: #2f6b3a; --turn: 2; rotate: -1.5deg }

@keyframes stick { from { scale: 1.6; opacity: 0 } }
