.log { display: grid; gap: 0.45rem }
p { margin: 0 }
.tally { display: flex; justify-content: space-between }
.latest { min-height: 1lh; color: var(--muted-foreground) }

ol { display: flex; flex-wrap: wrap; gap: 3px; margin: 0; padding: 0; list-style: none }

li {
  display: grid;
  place-content: center;
  width: 20px;
  height: 20px;
  margin: 0;
  border: 1px solid transparent;
  border-radius: 50%;
  background: color-mix(in srgb, var(--foreground) 14%, transparent);
  font-size: 12px;
  font-weight: 700;
}

.spare { background: none; border: 1px dashed color-mix(in srgb, var(--foreground) 28%, transparent) }
.rolled { background: var(--barks); border-color: var(--ink); color: var(--ink); cursor: pointer }
.picked { outline: 2px solid var(--foreground); outline-offset: 1px }

/* On a phone the tools come first, to be near the yard. */
@media (max-width: 640px) {
  .log { order: 1 }
}
