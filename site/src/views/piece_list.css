.piece-list { display: grid; gap: 0.3rem; margin: 0; padding: 0; list-style: none }
li {
  display: grid;
  grid-template-columns: auto minmax(0, 1fr) auto;
  align-items: center;
  gap: 0.2rem 0.6rem;
  margin: 0;
  padding: 0.3rem 0.6rem;
  border-radius: 0.6rem;
  line-height: 1.25;
  color: var(--muted-foreground);
}
li.sprouts { color: inherit; background: var(--sheet); box-shadow: var(--lift) }
small { display: block; font-size: 0.8rem; color: var(--muted-foreground) }
.letter { display: grid; place-items: center; width: 1.7rem; height: 1.7rem; border-radius: 50%; color: white; background: var(--barren); font-size: 0.9rem }
.sprouts .letter { background: var(--leaf) }
.verdict { font-size: 0.85rem; font-style: italic }

/* This is as tall without its button, so that rows don't jump when a line is begun. */
.future { grid-column: 2 / -1; display: flex; align-items: center; justify-content: space-between; gap: 0.6rem; min-height: 2rem; font-size: 0.85rem }
.future button { flex: none }
.thrives { color: var(--leaf); font-weight: 600 }
.dies { color: var(--rhubarb); font-weight: 600 }

.swept { margin: 0.5rem 0.6rem 0; font-size: 0.85rem; color: var(--muted-foreground) }

.shares { display: flex; gap: 2px; height: 0.5rem; margin-top: 0.8rem; border-radius: 1rem; overflow: hidden }
.shares span { background: var(--barren) }
.shares .sprouts { background: var(--leaf) }
.tally, .standard { margin: 0.4rem 0 0; font-size: 0.82rem; color: var(--muted-foreground) }
.tally span { display: inline-block }

select { width: 9.3rem; font-size: 0.85rem }
.is-gift { color: var(--rhubarb); font-weight: 600 }
