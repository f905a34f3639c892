.garden { display: grid; grid-template-columns: minmax(0, 1fr) minmax(0, 1fr); gap: 0.7rem 1.5rem; align-items: start; outline: none }
.unreadable, .requests, .history { grid-column: 1 / -1 }
.unreadable { margin: 0; padding: 0.6rem 1rem; border-radius: var(--radius); color: var(--rhubarb); background: var(--sheet); font-weight: 600 }
/* The heading tucks up beside the map's caption, and the beds leave it room. */
.requests { margin-top: -1.6rem }
.history { margin-top: 0.8rem }
.yours { display: grid; gap: 0.8rem; margin-bottom: 1.6rem }

.next-step { display: flex; align-items: center; justify-content: space-between; gap: 1rem; min-height: 3rem }
.next-step p { margin: 0; font: italic 1.05rem/1.3 var(--font-heading) }
.next-step button { flex: none }

@media (max-width: 56rem) {
  .garden { grid-template-columns: minmax(0, 1fr); gap: 1.2rem }
  .yours, .requests { margin-block: 0 }
  .village, .history { order: 1 }
}
