.board {
  --figure-scale: 1.1;
  position: relative;
  overflow: hidden;
  border-radius: 16px;
  box-shadow: 0 1px 2px #0003, 0 10px 30px -12px #0006;
  user-select: none;
}

#yard { position: absolute; inset: 0; width: 100%; touch-action: none; cursor: crosshair }
#yard.moving { cursor: move }
#yard.stretching { cursor: grab }
#yard.finished { cursor: auto; touch-action: auto }
.drawing { pointer-events: none }

#yard:focus { outline: none }
.board:has(:focus-visible) { outline: 2px solid var(--ring); outline-offset: 2px }
.cursor { stroke: var(--chalk); stroke-width: 3.5; stroke-linecap: round; filter: drop-shadow(0 0 2px black) }

@media (max-width: 560px) {
  .board { --figure-scale: 1.35; border-radius: 10px }
}
